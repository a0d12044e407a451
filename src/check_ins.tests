import tasks
import test_tabs { css }
import server/scenarios { wait }
import ./account
import ./helpers { check_in, joined }
import ./main { play, play_without_page }
import ./today

with scenarios

test "a member checks in, edits it, and is asked again the next day" with test_tabs {
  play(() => {
    ann = joined("Ann")
    tab = ann.open_tab("/")
    tab.type("For the team", "Out at noon")
    tab.type("Just for your lead", "Dentist")
    tab.click("Check in")
    expect tab.texts(css(".note")) == ["Out at noon", "Dentist"]

    wait(2m + 5s)
    tab.click("Edit")
    tab.type("For the team", "Here all day")
    tab.type("Just for your lead", "")
    tab.click("Save")
    expect tab.texts(css(".note")) == ["Here all day"]
    expect tab.texts(css(".check-in h2")) == ["You checked in 2 minutes ago"]

    tab.close()
    wait(24h)
    expect ann.open_tab("/").value("For the team") == ""
  })
}

test "of two devices that check in at once, one is told that it's been done" {
  play_without_page(() => {
    ann = joined("Ann")
    notes = List.filled_by(2, i => Notes { for_team: "Device {i}", for_lead: "Worry {i}" })
    replies = simulate(only: [], () => tasks.map_index(2, i => {
      ann.post_call(Server.check_ins.post(notes[i]))
    }))

    expect replies.count(reply => reply.status() == 200) == 1
    expect replies.count(reply => reply.contains("already checked in today")) == 1
    winner = if replies[0].status() == 200 { 0 } else { 1 }
    expect ann.send(Server.today.mine()).check_in?.notes == notes[winner]
  })
}

test "a check-in can't be edited from a screen that's behind, or once its day is over" {
  play(() => {
    ann = joined("Ann")
    check_in(ann, "First")
    posted = ann.send(Server.today.mine()).check_in else panic("she has checked in")
    edits = ["Second", "Third"].map(for_team => {
      Server.check_ins.amend(posted.date, Edit.of(posted.notes, Notes { for_team, for_lead: "" }))
    })

    _ = ann.send(edits[0])
    expect ann.send(edits[1]) fails e and e.code == "changed_elsewhere"
    wait(24h)
    expect ann.send(edits[1]) fails e and e.message.starts_with("That day is over")
  })
}

// A scene starts on Monday at 18:00 in Tokyo and 01:00 in Los Angeles. In Honolulu it's Sunday.
test "a check-in can be edited until midnight where its author is now" {
  (zone, later, is_allowed) = each(
    ("Asia/Tokyo", 7h, false),
    ("America/Los_Angeles", 22h, true),
    ("Pacific/Honolulu", 1m, true),
  )

  play(() => {
    ann = joined("Ann")
    check_in(ann, "Monday's")
    posted = ann.send(Server.today.mine()).check_in else panic("she has checked in")
    ann.send(Server.account.set_zone(zone))
    wait(later)
    reply = ann.post_call(Server.check_ins.amend(posted.date, Edit.of(posted.notes, posted.notes)))
    expect if is_allowed { reply.status() == 200 } else { reply.contains("That day is over") }
  })
}

// ## The keyboard

test "the focus goes from Check in to Edit, into the note, and back to Edit" with test_tabs {
  play(() => {
    tab = joined("Ann").open_tab("/")
    tab.press_in("Check in", "enter")
    for button in ["Save", "Cancel"] {
      expect tab.is_focused("Edit")
      wait(1s)  // Just after a save, Enter is dropped as a double press.
      tab.press("enter")
      expect tab.is_focused("For the team")
      tab.press_in(button, "enter")
    }

    expect tab.is_focused("Edit")
  })
}

test "each button of a check-in hands the focus on, however its reply comes" with test_tabs {
  play(() => {
    tab = joined("Ann").open_tab("/")
    for (button, export_name) in [("Check in", "check_ins/post"), ("Save", "check_ins/amend")] {
      tab.type("For the team", button)
      tab.set_network(
        each(:late_reply(2s), :late_reply(8s), :late_request(2s), :lost_reply(1)),
        only: export_name,
      )
      tab.press_in(css("button", text: button), "enter")
      wait(45s)
      expect tab.is_focused("Edit")
      tab.press("enter")
      expect tab.is_focused("For the team")
    }
  })
}

test "a check-in doesn't take the focus from someone who is elsewhere" with test_tabs {
  play(() => {
    (ann, plan) = (joined("Ann"), "What do you plan to do?")
    (tab, other) = (ann.open_tab("/"), ann.open_tab("/"))
    tab.set_network(:late_request(2s), only: "check_ins/post")
    tab.press_in("Check in", "enter")
    tab.click(plan)
    wait(10s)
    expect tab.is_focused(plan) and not other.is_focused("Edit")
    tab.reload()
    expect not tab.is_focused("Edit")
  })
}
