// No two accounts are given the same name.
import calls { Edit }
import tasks
import test_tabs
import server/scenarios { start }
import ./account
import ./helpers { email_of, id_of, joined, joined_with_id, signed_in }
import ./main { play, play_without_page }
import ./people

with scenarios

const refusal = "Someone else already has that name."

test "Settings and an invitation refuse a name that's in use, even by a disabled account"
    with test_tabs {
  play(() => {
    ((_, ann_id), cy, admin) = (joined_with_id("Ann Lee"), joined("Cy"), signed_in("admin"))
    admin.send(Server.people.set_disabled(ann_id, each(false, true)))
    settings = cy.open_tab("/account")
    settings.type("Name", " ann  LEE ")
    settings.click("Save name")
    expect settings.is_visible(refusal) and settings.value("Name") == " ann  LEE "

    office = admin.open_tab("/people")
    office.type("Their name", " ann  LEE ")
    office.type("Their email", "new@example.com")
    office.click("Invite")
    expect office.is_visible(refusal)
    expect admin.send(Server.people.list()).map(it => copy it.name) == ["Admin", "Ann Lee", "Cy"]
  })
}

test "someone's own name isn't in use by another" {
  play(() => {
    expect joined("Ann Lee").send(Server.account.rename(Edit.of("Ann Lee", "ANN LEE"))) == "ANN LEE"
    for _ in 0..2 {
      signed_in("admin").send(Server.people.invite("Sam", email_of("Sam"), :member))
    }
  })
}

test "a further admin who is added at start-up gets a free name" {
  play(() => {
    _ = joined("ADMIN 2")
    start(["ADMIN_EMAIL=second@example.com"])
    expect signed_in("second").send(Server.account.me()).name == "Admin 3"
  })
}

// Each row has spellings of one name.
const spellings: List<List<UserName>> = [
  ["Ann Lee", " ann  LEE ", "Ann\tLee\n", "\u{3000}Ann\u{a0} Lee"],
  ["AnnLee"],
  ["Zoë", "ZOË", "Zoe\u{308}"],
  ["Zoe"],
]

test "each way of naming an account refuses just the spellings of another's name" {
  all = List
    .filled_by(spellings.size, row => spellings[row].map(name => (row, copy name)))
    .flat_map(it => copy it)
  play_without_page(() => {
    (admin, cy) = (signed_in("admin"), joined("Cy"))
    admin.send(Server.people.invite("Sam", email_of("Sam"), :member))
    for (held_row, held) in all {
      admin.send(Server.people.invite(held, email_of("holder"), :member))
      for (row, wanted) in all {
        // If a change is saved, the next line undoes it.
        renaming = cy.post_call(Server.account.rename(Edit.of("Cy", wanted)))
        if renaming.status() == 200 { _ = cy.send(Server.account.rename(Edit.of(wanted, "Cy"))) }
        resending = admin.post_call(Server.people.invite(wanted, email_of("Sam"), :member))
        admin.send(Server.people.invite("Sam", email_of("Sam"), :member))
        inviting = admin.post_call(Server.people.invite(wanted, email_of("new"), :member))
        if inviting.status() == 200 { admin.send(Server.people.withdraw(id_of(admin, "new"))) }

        for reply in [renaming, resending, inviting] {
          expect if row == held_row { reply.contains(refusal) } else { reply.status() == 200 }
        }
      }
    }
  })
}

test "of two changes that ask for a name at the same moment, exactly one gets it" {
  is_invitation = each(false, true)
  play_without_page(() => {
    (bo, cy) = (joined("Bo"), joined("Cy", :lead))
    replies = simulate(only: [], () => tasks.map_index(2, i => {
      if i == 0 {
        return bo.post_call(Server.account.rename(Edit.of("Bo", "Kit")))
      }

      if is_invitation {
        return cy.post_call(Server.people.invite("Kit", email_of("Kit"), :member))
      }

      cy.post_call(Server.account.rename(Edit.of("Cy", "Kit")))
    }))

    expect replies.count(reply => reply.status() == 200) == 1
    expect replies.count(reply => reply.contains(refusal)) == 1
    expect cy.send(Server.people.list()).count(person => person.name == "Kit") == 1
  })
}
