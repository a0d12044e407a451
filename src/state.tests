// These tests break each rule in `State.rules` on purpose. The mutations never do, so nothing else
// would notice if a rule were weakened or removed. The same works for a rule that you add.

import ./waits

const day = Date { year: 2027, month: 3, day: 1 }

// Returns the State before and after an edit. Beforehand, Ann has item 1, and Bo's item is waiting
// for it. Cy has one that's open, and one that's finished. Di has none.
fn change_by(make_edit: fn(edit State)) -> (State, State) {
  var before = State {}
  for id in ["ann", "bo", "cy", "di"] { before.people.insert(id, Person { name: "Someone" }) }
  for (id, owner_id) in [("1", "ann"), ("bo's", "bo"), ("cy's", "cy"), ("done", "cy")] {
    before.items.insert(id, Item { owner_id, title: "API", planned_on: day })
  }

  end_item(edit before, "done", :finished)
  add_wait(edit before, "bo's", "1")
  before.notices.put(("bo's", "done"), Notice {})
  var after = copy before
  make_edit(edit after)
  (before, after)
}

// Returns whether the rules let `user_id` make this edit.
fn is_allowed(user_id: Str, role: Int = 0, make_edit: fn(edit State)) -> Bool {
  (before, after) = change_by(make_edit)
  var tx = saved_state.fake_tx(user_id, Moment.epoch(), role)
  saved_state.run_rules(before, after, edit tx)
  tx.broken_rule is none  // It's an Error, whose text() is the rule's message, or else its name.
}

test "the limits are those of NOTES.md, and count characters" {
  over = each(0, 1)
  expect (UserName.of("é".repeat(100 + over)) is none) == (over == 1)
  expect (Title.of("é".repeat(200 + over)) is none) == (over == 1)
  expect (Note.of("é".repeat(2_000 + over)) is none) == (over == 1)
  expect (StaleAfter.of(each(1 - over, 30 + over)) is none) == (over == 1)
}

test "only a lead can change someone else's details" {
  expect is_allowed("ann", current => current.people.put("ann", Person { name: "Ann" }))
  expect not is_allowed("bo", current => current.people.put("ann", Person { name: "Ann" }))
  expect is_allowed("bo", Role.lead.rank(), current => current.people.put("ann", Person {
    name: "Ann",
  }))
}

test "nobody can change someone else's time away" {
  (user_id, period) = (each("ann", "lee"), Period { first: day, last: day })
  expect is_allowed(user_id, Role.admin.rank(), current => current.time_away.put("ann", period))
    == (user_id == "ann")
}

test "nobody is given a name that's in use" {
  name: UserName = each("Eve", " someONE ")
  newcomer = Person { name, standing: :member }
  expect is_allowed("lee", Role.lead.rank(), current => current.people.put("eve", newcomer))
    == (name == "Eve")
  expect not is_allowed("lee", Role.lead.rank(), current => {
    for id in ["ann", "bo"] { current.people.put(id, Person { name: "Kit" }) }
  })
}

test "a name that was already shared stops no other change" {
  expect is_allowed("ann", current => current.people.put("ann", Person {
    name: "SOMEONE",
    zone: "Asia/Tokyo",
  }))
}

test "only its owner can plan or change an item" {
  (id, anns_item) = (each("1", "2"), Item { owner_id: "ann", title: "Docs", planned_on: day })
  user_id = each("ann", "bo")
  is_saved = is_allowed(user_id, current => {
    waits.keep_wording(edit current.waits, id, "API")
    current.items.put(id, anns_item)
  })

  expect is_saved == (user_id == "ann")
}

fn end_item(edit current: State, id: Str, outcome: Outcome, is_by_disabling: Bool = false) {
  _ = current.items.update(id, item => {
    item.ending = Ending { outcome, date: day, at: Moment.epoch(), is_by_disabling }
  })

  waits.clear(edit current, [Text(id)])
}

fn add_wait(edit current: State, id: Str, needed_id: Str) {
  current.waits.put((id, needed_id), Wait { since: Moment.epoch() })
}

test "only its owner can finish an item" {
  expect is_allowed("ann", current => end_item(edit current, "1", :finished))
  expect not is_allowed("bo", each(0, 1, 5), current => end_item(edit current, "1", :finished))
}

test "an item is never erased, and keeps its age" {
  younger = Item { owner_id: "ann", title: "API", planned_on: Date { ..day, day: 2 } }
  expect not is_allowed("ann", current => current.items.put("1", younger))
  expect not is_allowed("ann", current => current.items.remove("1"))
}

test "only its owner can make an item wait, and only for a colleague's" {
  expect is_allowed("cy", current => add_wait(edit current, "cy's", "1"))
  expect not is_allowed(each("ann", "bo"), current => add_wait(edit current, "cy's", "1"))
  expect not is_allowed("cy", current => add_wait(edit current, "cy's", "cy's"))
}

test "a wait stays until it's taken off, or one of its items ends" {
  expect is_allowed("bo", current => current.waits.remove(("bo's", "1")))
  expect not is_allowed(each("ann", "cy"), current => current.waits.remove(("bo's", "1")))
}

test "a new wait joins two open items" {
  expect not is_allowed("ann", current => add_wait(edit current, "1", each("done", "missing")))
  expect not is_allowed("cy", current => add_wait(edit current, "done", "1"))
}

test "an item that has ended is in no wait" {
  (owner_id, id) = each(("ann", "1"), ("bo", "bo's"))
  expect not is_allowed(owner_id, current => {
    end_item(edit current, id, each(:finished, :dropped))
    add_wait(edit current, "bo's", "1")
  })
}

test "whoever was waiting is told that the item has ended" {
  expect not is_allowed("ann", current => {
    end_item(edit current, "1", :finished)
    current.notices.remove(("bo's", "1"))
  })

  expect not is_allowed("cy", current => current.notices.remove(("bo's", "done")))
  expect is_allowed("bo", current => current.notices.remove(("bo's", "done")))
}

test "nobody is told of a wait that they didn't have, or that hasn't ended" {
  expect not is_allowed("ann", current => current.notices.put(("bo's", "1"), Notice {
    known_as: "API",
  }))

  expect not is_allowed("ann", current => {
    end_item(edit current, "1", :finished)
    current.notices.put(("cy's", "1"), Notice { known_as: "API" })
  })
}

test "only a waiter can give up the wording that they know" {
  known_as: Title? = each(none, Title.of("API"), Title.of("Lunch"))
  wait = Wait { since: Moment.epoch(), known_as }
  may_reword = is_allowed("ann", current => {
    _ = current.items.update("1", item => { item.title = "Lunch" })
    current.waits.put(("bo's", "1"), wait)
  })

  may_end = is_allowed("ann", current => {
    end_item(edit current, "1", :finished)
    current.notices.put(("bo's", "1"), Notice { known_as })
  })

  expect may_reword == (known_as == "API") and may_end == (known_as == "API")
  expect is_allowed("bo", current => current.waits.put(("bo's", "1"), wait))
}

test "a colleague can't change when a wait began" {
  wait = Wait { since: Moment.epoch() + 1h, known_as: "API" }
  expect not is_allowed("ann", current => current.waits.put(("bo's", "1"), wait))
}

test "only its author can write a check-in" {
  check_in = CheckIn { note: "Hello", at: Moment.epoch() }
  expect is_allowed("ann", current => current.check_ins.put(("ann", day), check_in))
  expect not is_allowed("bo", current => current.check_ins.put(("ann", day), check_in))

  (author_id, reader_id) = (each("ann", "bo"), each("ann", "bo"))
  note = LeadNote { text: Private<Note>(reader_id, "Help"), promotions: 0 }
  expect is_allowed("ann", current => current.lead_notes.put((author_id, day), note))
    == (author_id == "ann" and reader_id == "ann")
}

test "only a lead can say when items go stale" {
  expect is_allowed("ann", Role.lead.rank(), current => { current.stale_after = 5 })
  expect not is_allowed("ann", current => { current.stale_after = 5 })
}

test "an open item's owner is on the team" {
  owner_id = each("di", "stranger")
  item = Item { owner_id, title: "Docs", planned_on: day }
  expect is_allowed(owner_id, current => current.items.put("2", item)) == (owner_id == "di")
}

test "someone who has an open item can't be removed" {
  id = each("ann", "di")
  expect is_allowed("lee", Role.lead.rank(), current => current.people.remove(id)) == (id == "di")
}

test "only an admin can make someone a lead or an admin" {
  (giver, given) = (each(Role.lead, Role.admin), each(Role.member, Role.lead, Role.admin))
  var tx = saved_state.fake_tx("lee", Moment.epoch(), giver.rank())
  ann = members.add_account(edit tx, "ann", members.no_password(), database)
  members.set_role(edit tx, ann.id, given.rank(), members.allowed_by_app(), database)
  saved_state.run_rules(State {}, State {}, edit tx)
  expect (tx.broken_rule is none) == (giver is :admin or given is :member)
}

test "someone's standing follows their role" {
  (role, standing) = (each(Role.member, Role.lead), each(Standing.member, Standing.original))
  var current = State {}, tx = saved_state.fake_tx("lee", Moment.epoch(), Role.admin.rank())
  ann = members.add_account(edit tx, "ann", members.no_password(), database)
  current.people.insert(ann.id, Person { name: "Ann", standing })
  members.set_role(edit tx, ann.id, role.rank(), members.allowed_by_app(), database)
  saved_state.run_rules(current, current, edit tx)
  expect (tx.broken_rule is none) == ((role is :member) == (standing is :member))
}

test "a promotion is never backdated" {
  standing =
    each(Standing.original, Standing.promoted(0), Standing.promoted(1), Standing.promoted(2))
  is_saved = is_allowed("lee", Role.admin.rank(), current => {
    current.promotions = 1
    current.people.put("eve", Person { name: "Eve", standing })
  })

  expect is_saved == (standing is :promoted(1))
  expect not is_allowed("lee", Role.admin.rank(), current => { current.promotions -= 1 })
}

test "a note for the lead gains readers just when its text changes" {
  var before = State { promotions: 2 }
  before.lead_notes.put(("ann", day), LeadNote {
    text: Private<Note>("ann", "Help"),
    promotions: 1,
  })

  (is_changed, promotions) = (each(false, true), each(0..4))
  var after = copy before, tx = saved_state.fake_tx("ann", Moment.epoch(), 0)
  text = Private<Note>("ann", if is_changed { "Fine" } else { "Help" })
  after.lead_notes.put(("ann", day), LeadNote { text, promotions })
  saved_state.run_rules(before, after, edit tx)
  expect (tx.broken_rule is none) == (promotions == (if is_changed { 2 } else { 1 }))
}

const noon = Moment.epoch() + 12h

// Returns whether Ann may make this edit at noon. She checked in at 9, edited her note for the team
// at 10, and edited her note for the lead at 11.
fn may_edit_check_in(make_edit: fn(edit State)) -> Bool {
  var before = State {}
  before.check_ins.put(("ann", day), CheckIn { note: "Fine", at: noon - 3h, edited_at: noon - 2h })
  put_lead_note(edit before, "Tired", noon - 1h)
  var after = copy before, tx = saved_state.fake_tx("ann", noon, 0)
  make_edit(edit after)
  saved_state.run_rules(before, after, edit tx)
  tx.broken_rule is none
}

fn put_lead_note(edit db: State, text: Note, edited_at: Moment?) {
  last_edit = edited_at.map(at => LeadEdit { at, promotions: 0 })
  db.lead_notes.put(("ann", day), LeadNote { text: Private("ann", text), promotions: 0, last_edit })
}

test "a check-in keeps its day and its time" {
  expect not may_edit_check_in(current => current.check_ins.remove(("ann", day)))
  expect not may_edit_check_in(current => {
    _ = current.check_ins.update(("ann", day), check_in => { check_in.at = noon })
  })
}

test "a new check-in isn't marked as edited" {
  (team_mark, lead_mark) = (each(none, some(noon)), each(none, some(noon)))
  is_saved = is_allowed("ann", current => {
    current.check_ins.put(("ann", day), CheckIn { note: "Fine", at: noon, edited_at: team_mark })
    put_lead_note(edit current, "Tired", lead_mark)
  })

  expect is_saved == (team_mark is none and lead_mark is none)
}

test "an edit of a check-in is recorded just when a note changes" {
  (note, for_lead, marks): (Note, Note, (Moment?, Moment?)) = each(
    ("Fine", "Tired", (some(noon - 2h), some(noon - 1h))),
    ("Fine", "Stuck", (some(noon - 2h), some(noon))),
    ("Late", "Tired", (some(noon), none)),
    ("Late", "Stuck", (some(noon), none)),
  )

  team_mark = each(none, some(noon - 2h), some(noon))
  lead_mark = each(none, some(noon - 1h), some(noon))
  is_saved = may_edit_check_in(current => {
    current.check_ins.put(("ann", day), CheckIn { note, at: noon - 3h, edited_at: team_mark })
    put_lead_note(edit current, for_lead, lead_mark)
  })

  expect is_saved == ((team_mark, lead_mark) == marks)
}

test "no item is opened past its owner's limit, by planning or by reopening" {
  (total, is_reopening) = (each(100, 101), each(false, true))
  is_saved = is_allowed("cy", current => {
    item = Item { owner_id: "cy", title: "API", planned_on: day }
    for n in 2..total { current.items.put("new {n}", item) }

    current.items.put(if is_reopening { "done" } else { "last" }, item)
  })

  expect is_saved == (total == 100)
}

test "no wait is added past its waiter's limit" {
  total = each(200, 201)
  (before, after) = change_by(current => {
    for n in 0..total { add_wait(edit current, "1", "needed {n}") }
  })

  expect team_rules.new_waits_fit(before, after) == (total == 200)
}

// ## Offers

// Returns the rule that an edit breaks, if any. Beforehand, `maker_id` has offered item 1 to Cy.
fn rule_broken_on_offer(maker_id: Str, user_id: Str, make_edit: fn(edit State)) -> Text? {
  (_, before) =
    change_by(current => current.offers.put("1", Offer { to_id: "cy", by_id: maker_id }))
  var after = copy before, tx = saved_state.fake_tx(user_id, day.start_of_day(), Role.lead.rank())
  make_edit(edit after)
  saved_state.run_rules(before, after, edit tx)
  tx.broken_rule.map(rule => "{rule.text()}")
}

test "a member can only offer their own item, in their own name, and only to a colleague" {
  (user_id, by_id, to_id) = (each("ann", "bo"), each("ann", "bo"), each("ann", "cy", "stranger"))
  expect is_allowed(user_id, current => current.offers.put("1", Offer { to_id, by_id }))
    == (user_id == "ann" and by_id == "ann" and to_id == "cy")
  expect not is_allowed("cy", current => current.offers.put("done", Offer {
    to_id: "bo",
    by_id: "cy",
  }))
}

test "only a lead can offer someone else's item, and only while they're away" {
  (role, hours) = (each(Role.all), each(-1, 0, 23, 24))
  (_, before) = change_by(current => current.time_away.put("ann", Period { first: day, last: day }))
  var after = copy before
  var tx = saved_state.fake_tx("bo", day.start_of_day() + 1h * hours, role.rank())
  after.offers.put("1", Offer { to_id: each("bo", "cy"), by_id: "bo" })
  saved_state.run_rules(before, after, edit tx)
  expect (tx.broken_rule is none) == (role is not :member and 0 <= hours < 24)
}

test "an offer of someone else's item doesn't outlast their return" {
  expect rule_broken_on_offer("bo", "cy", current => hand_over(edit current, "cy"))
    == "an item only changes hands when a colleague accepts its offer"

  (maker_id, is_moving) = (each("ann", "bo"), each(false, true))
  broken = rule_broken_on_offer(maker_id, "ann", current => {
    if is_moving {
      _ = current.people.update("ann", person => { person.zone = "Asia/Tokyo" })
    } else {
      current.time_away.put("ann", Period { first: day, last: day })
    }
  })

  expect (broken is none) == (maker_id == "ann")
}

test "nobody else can take an offer away" {
  user_id = each("ann", "bo")
  broken = rule_broken_on_offer("ann", user_id, current => current.offers.remove("1"))
  expect (broken is none) == (user_id == "ann")
}

test "an offer ends with its item, or when its colleague leaves" {
  expect rule_broken_on_offer("ann", "ann", current => end_item(edit current, "1", :finished))
    == "an offer ends with its item, or when its colleague leaves"

  (_, before) = change_by(current => current.offers.put("1", Offer { to_id: "di", by_id: "ann" }))
  var after = copy before
  mark_as_left(edit after, "di")
  expect not team_rules.offers_end(before, after)
}

test "an answer is only given in one's own name, and only removed by its reader" {
  user_id = each("ann", "cy")
  answer = Answer {
    title: "API",
    owner_id: "ann",
    to_id: "cy",
    is_accepted: false,
    at: Moment.epoch(),
  }

  (without, given) = change_by(current => current.answers.put(("ann", "1"), answer))
  expect team_rules.only_own_answers(without, given, user_id) == (user_id == "cy")
  expect team_rules.only_own_answers(given, without, user_id) == (user_id == "ann")
}

// ## Handovers

fn hand_over(edit current: State, to_id: Str) {
  _ = current.items.update("1", item => { item.owner_id = to_id })
  current.offers.remove("1")
  waits.tell_of_handover(edit current, "1", 0, to_id)
  at = day.start_of_day()
  current.handovers.put(("1", 0), Handover {
    from_id: "ann",
    from_date: day,
    to_id,
    to_date: day,
    at,
  })
}

test "an item only changes hands when a colleague accepts its offer" {
  (user_id, to_id) = (each("ann", "cy", "di"), each("cy", "di"))
  broken = rule_broken_on_offer("ann", user_id, current => hand_over(edit current, to_id))
  expect (broken is none) == (user_id == "cy" and to_id == "cy")

  (before, after) = change_by(current => hand_over(edit current, to_id))
  expect not team_rules.handovers_are_accepted(before, after, user_id, Moment.epoch())
}

type Slip =
  | reword
  | renew
  | lose_wait
  | lose_notice
  | keep_offer
  | tell_nobody
  | tell_di
  | no_record
  | wrong_date

test "a handover changes nothing but the owner, uses the offer up, and is recorded and told" {
  broken = rule_broken_on_offer("ann", "cy", current => {
    hand_over(edit current, "cy")
    match each(Slip.all) {
      :reword => _ = current.items.update("1", item => { item.title = "Lunch" })
      :renew => _ = current.items.update("1", item => { item.planned_on.day = 2 })
      :lose_wait => current.waits.remove(("bo's", "1"))
      :lose_notice => current.notices.remove(("bo's", "done"))
      :keep_offer => current.offers.put("1", Offer { to_id: "cy", by_id: "ann" })
      :tell_nobody => current.handover_notices.remove(("bo's", "1", 0))
      :tell_di => current.handover_notices.put(("di's", "1", 0), HandoverNotice {})
      :no_record => current.handovers.remove(("1", 0))
      :wrong_date => _ = current.handovers.update(("1", 0), it => { it.to_date.day = 2 })
    }
  })

  expect broken is not none
}

test "a leaver's item can't change hands as it's dropped" {
  (_, before) = change_by(current => {
    current.waits.remove(("bo's", "1"))
    current.offers.put("1", Offer { to_id: "cy", by_id: "ann" })
  })

  var after = copy before
  mark_as_left(edit after, "ann")
  hand_over(edit after, "cy")
  end_item(edit after, "1", :dropped, is_by_disabling: true)
  expect not team_rules.handovers_are_accepted(before, after, "cy", Moment.epoch())
}

test "only its reader can remove the notice of a handover" {
  (user_id, (_, before)) =
    (each("ann", "bo", "cy"), change_by(current => hand_over(edit current, "cy")))
  var after = copy before
  after.handover_notices.remove(("bo's", "1", 0))
  expect team_rules.handovers_are_announced(before, after, user_id) == (user_id == "bo")
}

test "a handover's record is never made up or removed" {
  (before, after) = change_by(current => hand_over(edit current, "cy"))
  var made_up = copy after, removed = copy after
  made_up.items = copy before.items
  removed.handovers.remove(("1", 0))
  expect not team_rules.handovers_are_recorded(before, made_up, day.start_of_day())
  expect not team_rules.handovers_are_recorded(after, removed, day.start_of_day())
}

test "no item is handed over past its new owner's limit of waits" {
  total = each(200, 201)
  (_, before) = change_by(current => {
    for n in 0..total {
      add_wait(edit current, if n == 0 { "cy's" } else { "1" }, "needed {n}")
    }
  })

  var after = copy before
  hand_over(edit after, "cy")
  expect team_rules.new_waits_fit(before, after) == (total == 200)
}

// ## Leaving

// Returns the rule that a lead's edit breaks, if any. The edit gets the id of a member who has item
// 1, and whose account the same change may disable.
fn rule_broken_by_lead(is_disabled: Bool, make_edit: fn(edit State, Str)) -> Text? {
  var before = State {}, tx = saved_state.fake_tx("lee", Moment.epoch(), Role.lead.rank())
  id = copy members.add_account(edit tx, "ann", members.no_password(), database).id
  before.people.insert(id, Person { name: "Ann" })
  before.items.insert("1", Item { owner_id: id, title: "API", planned_on: day })
  if is_disabled {
    members.disable(edit tx, id, members.allowed_by_app(), database)
  }

  var after = copy before
  make_edit(edit after, id)
  saved_state.run_rules(before, after, edit tx)
  tx.broken_rule.map(rule => "{rule.text()}")
}

fn mark_as_left(edit current: State, id: Str) {
  _ = current.people.update(id, person => { person.has_left = true })
}

test "a lead can drop an item only if its owner has left, and can't finish it even then" {
  (has_left, is_disabled) = (each(false, true), each(false, true))
  outcome = each(Outcome.finished, Outcome.dropped)
  broken = rule_broken_by_lead(is_disabled, (current, id) => {
    if has_left { mark_as_left(edit current, id) }
    end_item(edit current, "1", outcome, is_by_disabling: true)
  })

  expect (broken is none) == (has_left and is_disabled and outcome is :dropped)
}

test "a lead can't reword the item that they drop" {
  broken = rule_broken_by_lead(true, (current, id) => {
    mark_as_left(edit current, id)
    end_item(edit current, "1", :dropped, is_by_disabling: true)
    _ = current.items.update("1", item => { item.title = "Nothing much" })
  })

  expect broken == "only its owner can plan or change an item, though a leaver's can be dropped"
}

test "an ending is put down to its true cause" {
  broken = rule_broken_by_lead(true, (current, id) => {
    mark_as_left(edit current, id)
    end_item(edit current, "1", :dropped)
  })

  expect broken == "an ending is put down to its true cause"
  expect not is_allowed(
    "ann",
    current => end_item(edit current, "1", :dropped, is_by_disabling: true),
  )
}

test "nobody is disabled without being marked as having left, or with an item open" {
  expect rule_broken_by_lead(true, (_, _) => {})
    == "someone is marked as having left just if their account is disabled"
  expect rule_broken_by_lead(true, mark_as_left) == "nobody leaves the team with an item open"
}

// ## Each rule by itself
// Another rule refuses these edits too, which would hide a slip in the one that's tested.

test "a leaver's item can only be dropped, and only if it's open" {
  (id, outcome) = (each("cy's", "done"), each(Outcome.finished, Outcome.dropped))
  (before, after) = change_by(current => {
    mark_as_left(edit current, "cy")
    _ = current.items.update(id, item => {
      item.ending = Ending { outcome, date: day, at: Moment.epoch() + 1h }
    })
  })

  expect team_rules.only_own_items(before, after, "lee") == (id == "cy's" and outcome is :dropped)
}

test "the rule about finishing refuses a colleague" {
  (before, after) = change_by(current => end_item(edit current, "1", :finished))
  expect not team_rules.only_owners_finish(before, after, "bo")
}

test "an item that's in no wait can't be erased either" {
  (before, after) = change_by(current => current.items.remove("cy's"))
  expect not team_rules.items_last(before, after)
}

test "a colleague can't take a wait off by leaving a notice" {
  expect not is_allowed("ann", current => {
    current.waits.remove(("bo's", "1"))
    current.notices.put(("bo's", "1"), Notice { known_as: "API" })
  })
}

test "a leaver's item can't be reopened" {
  (before, after) = change_by(current => {
    mark_as_left(edit current, "cy")
    _ = current.items.update("done", item => { item.ending = none })
  })

  expect not team_rules.open_items_have_owners(before, after)
}

// Bo is a lead here, who has disabled Ann.
test "whoever was waiting is told even if it was their own change that ended the item" {
  (before, after) = change_by(current => {
    end_item(edit current, "1", :dropped)
    current.notices.remove(("bo's", "1"))
  })

  expect not team_rules.waiters_are_told(before, after, "bo")
}
