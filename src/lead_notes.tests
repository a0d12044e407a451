// Who can read a note for the lead, as people's roles change.
import tasks
import test_tabs { css }
import server/scenarios { TestClient, start, wait }
import ./check_ins { Notes }
import ./helpers { check_in, edit_check_in, joined, joined_with_id, restart, signed_in }
import ./main { play }
import ./people
import ./team

with scenarios, test_tabs

// The notes for the lead that are shown on Team, which the Journal has to agree with.
fn notes_shown_to(reader: TestClient) -> List<Text> {
  tab = reader.open_tab("/team")
  on_team = tab.texts(css(".for-lead .note"))
  tab.visit("/journal")
  expect tab.texts(css(".for-lead .note")) == on_team
  tab.close()
  on_team
}

test "a new lead sees no sign of a note until its text changes" {
  play(() => {
    (lee, ann, (bo, bo_id)) = (joined("Lee", :lead), joined("Ann"), joined_with_id("Bo"))
    check_in(ann, "Fine", "Bo is hard to reach")
    signed_in("admin").send(Server.people.set_role(bo_id, :lead, :member))
    di = joined("Di", :lead)
    expect notes_shown_to(bo).is_empty() and notes_shown_to(di).is_empty()
    expect notes_shown_to(lee) == ["Bo is hard to reach"]

    edit_check_in(ann, "Out at noon", "Bo is hard to reach")
    expect notes_shown_to(bo).is_empty() and notes_shown_to(di).is_empty()

    edit_check_in(ann, "Out at noon", "All fine now")
    for lead in [lee, bo, di] { expect notes_shown_to(lead) == ["All fine now"] }
  })
}

test "being made a member is a break, and being made an admin isn't" {
  play(() => {
    ((lee, lee_id), admin) = (joined_with_id("Lee", :lead), signed_in("admin"))
    check_in(joined("Ann"), "Fine", "Ann's")
    admin.send(Server.people.set_role(lee_id, :admin, :lead))
    expect notes_shown_to(lee) == ["Ann's"]

    admin.send(Server.people.set_role(lee_id, :member, :admin))
    admin.send(Server.people.set_role(lee_id, :lead, :member))
    check_in(joined("Cy"), "Fine", "Cy's")
    expect notes_shown_to(lee) == ["Cy's"]

    restart()
    expect notes_shown_to(lee) == ["Cy's"] and notes_shown_to(admin) == ["Ann's", "Cy's"]
  })
}

test "an admin who is added at start-up reads only what's written afterwards" {
  play(() => {
    check_in(joined("Ann"), "Fine", "Ann's")
    start(["ADMIN_EMAIL=second@example.com"])
    check_in(joined("Cy"), "Fine", "Cy's")
    expect notes_shown_to(signed_in("second")) == ["Cy's"]
  })
}

test "a request that began before a demotion doesn't get a note that was written after it" {
  play(() => {
    ((lee, lee_id), ann, admin) = (joined_with_id("Lee", :lead), joined("Ann"), signed_in("admin"))
    (reply, _) = tasks.all(
      () => lee.with_slow_body(3s).post_call(Server.team.everyone()),
      () => {
        wait(1s)
        expect admin.post_call(Server.people.set_role(lee_id, :member, :lead)).status() == 200
        ann.post_call(Server.check_ins.post(Notes { for_team: "Fine", for_lead: "About Lee" }))
      },
    )

    expect reply.contains("Fine") and not reply.contains("About Lee")
  })
}
