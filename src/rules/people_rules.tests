import ../state { database, Person, Standing, UserName }
import ./changes { broken_rule, is_allowed, member_and_lead, request_by }

test "only a lead can change someone else's details" {
  expect is_allowed("ann", current => current.people.put("ann", Person { name: "Ann" }))
  expect not is_allowed("bo", current => current.people.put("ann", Person { name: "Ann" }))
  expect is_allowed("bo", :lead, current => current.people.put("ann", Person { name: "Ann" }))
}

test "nobody is given a name that's in use" {
  name: UserName = each("Eve", " someONE ")
  newcomer = Person { name, standing: :member }
  expect is_allowed("lee", :lead, current => current.people.put("eve", newcomer)) == (name == "Eve")
  expect not is_allowed("lee", :lead, current => {
    for id in ["ann", "bo"] { current.people.put(id, Person { name: "Kit" }) }
  })
}

test "a name that was already shared stops no other change" {
  expect is_allowed("ann", current => current.people.put("ann", Person {
    name: "SOMEONE",
    zone: "Asia/Tokyo",
  }))
}

test "nobody is disabled without being marked as having left" {
  (before, request, _) = member_and_lead(is_disabling: true)
  expect broken_rule(before, request, _ => {})
    == "someone is marked as having left just if their account is disabled"
}

test "only an admin can make someone a lead or an admin" {
  (giver, given) = (each(Role.lead, Role.admin), each(Role.member, Role.lead, Role.admin))
  var request = request_by("lee", giver)
  ann = members.add_account(edit request, "ann", members.no_password(), database)
  members.set_role(edit request, ann.id, given.rank(), members.allowed_by_app(), database)
  expect (broken_rule(State {}, request, _ => {}) is none) == (giver is :admin or given is :member)
}

test "someone's standing follows their role" {
  (role, standing) = (each(Role.member, Role.lead), each(Standing.member, Standing.original))
  var current = State {}, request = request_by("lee", :admin)
  ann = members.add_account(edit request, "ann", members.no_password(), database)
  current.people.insert(ann.id, Person { name: "Ann", standing })
  members.set_role(edit request, ann.id, role.rank(), members.allowed_by_app(), database)
  expect (broken_rule(current, request, _ => {}) is none)
    == ((role is :member) == (standing is :member))
}

test "a promotion is never backdated" {
  standing =
    each(Standing.original, Standing.promoted(0), Standing.promoted(1), Standing.promoted(2))
  is_saved = is_allowed("lee", :admin, current => {
    current.promotions = 1
    current.people.put("eve", Person { name: "Eve", standing })
  })

  expect is_saved == (standing is :promoted(1))
  expect not is_allowed("lee", :admin, current => { current.promotions -= 1 })
}
