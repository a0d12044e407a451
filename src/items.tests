import test_tabs { css }
import server/scenarios { anonymous, wait }
import ./helpers { joined, restart }
import ./main { play }
import ./roles { Role }
import ./today

test "a member's plans are listed for them, and not for a colleague" with scenarios, test_tabs {
  play(() => {
    _ = joined("Bo").send(Server.items.plan("Slides"))
    tab = joined("Ann").open_tab("/")
    for title in ["API", "Docs"] {
      tab.type("What do you plan to do?", title)
      tab.click("Add")
    }

    expect tab.texts(css(".open-items .title")) == ["API", "Docs"]
    expect tab.value("What do you plan to do?") == ""
  })
}

test "a plan that's blank or too long is refused, and the typing stays" with scenarios, test_tabs {
  play(() => {
    (tab, title) = (joined("Ann").open_tab("/"), each(" ", "x").repeat(201))
    tab.type("What do you plan to do?", title)
    tab.click("Add")
    expect tab.is_visible("Say what you plan to do, in up to 200 characters.")
    expect tab.value("What do you plan to do?") == title
  })
}

test "an item is planned once whatever the network does, and outlasts a crash"
    with scenarios, test_tabs {
  play(() => {
    ann = joined("Ann")
    tab = ann.open_tab("/")
    tab.type("What do you plan to do?", "API")
    tab.set_network(each(:lost_request(1), :lost_reply(1), :repeat(5s)))
    tab.click("Add")
    wait(45s)
    restart()
    expect ann.send(Server.today.mine()).open.size == 1
  })
}

test "a member rewords, finishes, drops and reopens their items" with scenarios, test_tabs {
  play(() => {
    ann = joined("Ann")
    for title in ["API", "Docs"] { _ = ann.send(Server.items.plan(title)) }
    wait(24h)
    tab = ann.open_tab("/")
    tab.click("More for API")
    tab.click("Reword")
    tab.type("Wording", "Billing API")
    tab.click("Save")
    tab.click("Finish Billing API")
    wait(1s)
    tab.click("More for Docs")
    tab.click("Drop")
    expect tab.count(css(".open-items li")) == 0
    expect tab.texts(css(".ended-items .title")) == ["Docs", "Billing API"]
    expect tab.texts(css(".ended-items small")) == ["You dropped it today", "You finished it today"]

    tab.click("Reopen Docs")
    expect tab.texts(css(".open-items .title")) == ["Docs"] and tab.is_visible("1 day old")
  })
}

test "nobody else can change an item, whatever their role" with scenarios {
  play(() => {
    (ann, bo) = (joined("Ann"), joined("Bo", each(Role.member, Role.lead, Role.admin)))
    id = ann.send(Server.items.plan("API"))
    refusal = "Only its owner can change that item."
    for outcome in Outcome.all {
      expect bo.send(Server.items.end(id, outcome)) fails e and e.message == refusal
      expect anonymous().send(Server.items.end(id, outcome)) fails e and e.kind is :signed_out
    }

    expect bo.send(Server.items.reword(id, Edit.of("API", "Mine"))) fails e and e.message == refusal
    ann.send(Server.items.end(id, :finished))
    expect bo.send(Server.items.reopen(id)) fails e and e.message == refusal
  })
}

test "a screen that's behind can't overwrite a new wording, or drop what's finished"
    with scenarios {
  play(() => {
    ann = joined("Ann")
    id = ann.send(Server.items.plan("API"))
    _ = ann.send(Server.items.reword(id, Edit.of("API", "Billing API")))
    expect ann.send(Server.items.reword(id, Edit.of("API", "Old API"))) fails e
      and e.code == "changed_elsewhere"
    ann.send(Server.items.end(id, :finished))
    expect ann.send(Server.items.end(id, :dropped)) fails e
      and e.message == "That item has already been finished."
    expect ann.send(Server.items.reword(id, Edit.of("Billing API", "Everything"))) fails e
      and e.message == "That item has already been finished."
  })
}
