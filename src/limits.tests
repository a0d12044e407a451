// How many open items and waits one person can have.
import test_tabs { css }
import server/scenarios { TestClient, wait }
import ./account { joined }
import ./items { planned }
import ./main { play }
import ./today
import ./waits

with scenarios

const too_many_items = "You can have at most 100 open items. Finish or drop some first."
const too_many_waits = "Your items can have at most 200 waits in all. Take some off first."

fn planned_many(owner: TestClient, count: Int, needs: [Text] = []) -> List<Text> {
  List.filled_by(count, n => planned(owner, "Job {n}", needs))
}

test "of two tabs that plan a 100th item, one keeps its typing, and reopening waits for room"
    with test_tabs {
  play(() => {
    ann = joined("Ann")
    ann.send(Server.items.end(planned(ann, "Keys"), :finished))
    ids = planned_many(ann, 99)
    tabs = [ann.open_tab("/"), ann.open_tab("/")]
    for i, tab in tabs {
      tab.type("What do you plan to do?", "Tab {i}")
      tab.set_network(:late_request(2s), only: "items/plan")
      tab.click("Add")
    }

    wait(5s)
    open = ann.send(Server.today.mine()).open
    expect open.size == 100
    loser = if open.any(item => item.card.title == "Tab 0") { 1 } else { 0 }
    expect tabs[loser].is_visible(too_many_items)
    expect tabs[loser].value("What do you plan to do?") == "Tab {loser}"

    winner = tabs[1 - loser]
    winner.click("Reopen Keys")
    expect winner.screen().contains(too_many_items)
    ann.send(Server.items.end(ids[0], :dropped))
    winner.click("Reopen Keys")
    expect winner.texts(css(".ended-items .title")) == ["Job 0"]
  })
}

test "a 201st wait is refused until one goes, and a colleague's waits don't count" with test_tabs {
  play(() => {
    (ann, bo) = (joined("Ann"), joined("Bo"))
    bos = planned_many(bo, 20)
    (anns, last, _) = (planned_many(ann, 10, bos), planned(ann, "Last"), planned(bo, "Keys"))
    tab = ann.open_tab("/")
    tab.click("Add a wait to Last")
    tab.type("Find a colleague's item", "keys")
    tab.click(css(".choice"))
    expect tab.is_visible(too_many_waits) and tab.count(css(".need")) == 200

    _ = planned(bo, "Launch", anns + [last])
    ann.send(Server.waits.remove(anns[0], bos[0]))
    tab.click(css(".choice"))
    expect tab.is_visible("Stop Last waiting for Keys") and tab.count(css(".need")) == 200
  })
}
