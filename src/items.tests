import test_tabs { css }
import server/scenarios { kill, start, wait }
import ./account { joined }
import ./main { play }
import ./today

test "a member's plans are listed for them, and not for a colleague" with scenarios, test_tabs {
  play(() => {
    _ = joined("Bo").send(Server.items.plan("Slides"))
    tab = joined("Ann").open_tab("/")
    for title in ["API", "Docs"] {
      tab.type("What do you plan to do?", title)
      tab.click("Add")
    }

    expect tab.texts(css(".open-items .title")) == ["API", "Docs"]
    expect tab.value("What do you plan to do?") == ""
  })
}

test "a plan that's blank or too long is refused, and the typing stays" with scenarios, test_tabs {
  play(() => {
    (tab, title) = (joined("Ann").open_tab("/"), each(" ", "x").repeat(201))
    tab.type("What do you plan to do?", title)
    tab.click("Add")
    expect tab.is_visible("Say what you plan to do, in up to 200 characters.")
    expect tab.value("What do you plan to do?") == title
  })
}

test "an item is planned once whatever the network does, and outlasts a crash"
    with scenarios, test_tabs {
  play(() => {
    ann = joined("Ann")
    tab = ann.open_tab("/")
    tab.type("What do you plan to do?", "API")
    tab.set_network(each(:lost_request(1), :lost_reply(1), :repeat(5s)))
    tab.click("Add")
    wait(45s)
    kill()
    start([])
    expect ann.send(Server.today.mine()).open.size == 1
  })
}
