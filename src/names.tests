// No two accounts are given the same name.
import calls { Edit }
import test_tabs
import server/scenarios { start }
import ./account { email_of, joined, signed_in }
import ./main { play }
import ./people { invited }

with scenarios

const refusal = "Someone else already has that name."

test "Settings and an invitation refuse a name that's in use, even by a disabled account"
    with test_tabs {
  play(() => {
    ((_, ann_id), cy, admin) = (invited("Ann Lee"), joined("Cy"), signed_in("admin"))
    admin.send(Server.people.set_disabled(ann_id, each(false, true)))
    settings = cy.open_tab("/account")
    settings.type("Name", " ann  LEE ")
    settings.click("Save name")
    expect settings.is_visible(refusal) and settings.value("Name") == " ann  LEE "

    office = admin.open_tab("/people")
    office.type("Their name", " ann  LEE ")
    office.type("Their email", "new@example.com")
    office.click("Invite")
    expect office.is_visible(refusal)
    expect admin.send(Server.people.list()).map(it => copy it.name) == ["Admin", "Ann Lee", "Cy"]
  })
}

test "someone's own name isn't in use by another" {
  play(() => {
    expect joined("Ann Lee").send(Server.account.rename(Edit.of("Ann Lee", "ANN LEE"))) == "ANN LEE"
    for _ in 0..2 {
      signed_in("admin").send(Server.people.invite("Sam", email_of("Sam"), :member))
    }
  })
}

test "a further admin who is added at start-up gets a free name" {
  play(() => {
    _ = joined("ADMIN 2")
    start(["ADMIN_EMAIL=second@example.com"])
    expect signed_in("second").send(Server.account.me()).name == "Admin 3"
  })
}
