// What someone is shown when the item that they're waiting for is reworded.
import calls
import test_tabs { css }
import server/scenarios { wait }
import ./helpers { joined, planned, reword }
import ./items
import ./main { play }
import ./waits

with scenarios, test_tabs

test "each waiter is shown the wording that they began with, also in the news of its end" {
  play(() => {
    (ann, bo, cy) = (joined("Ann"), joined("Bo"), joined("Cy"))
    api = planned(ann, "API")
    _ = planned(bo, "Screens", [api, planned(ann, "Keys")])
    reword(ann, api, "API", "API v2")
    _ = planned(cy, "Docs", [api])
    reword(ann, api, "API v2", "Lunch")
    (bos, cys) = (bo.open_tab("/"), cy.open_tab("/"))
    expect bos.texts(css(".strip p"))
      == ["Waiting for Ann: Lunch", "Reworded. It was “API”.", "Waiting for Ann: Keys"]
    expect cys.texts(css(".strip p")) == ["Waiting for Ann: Lunch", "Reworded. It was “API v2”."]

    reword(ann, api, "Lunch", "API")
    wait(3s)
    expect bos.count(css(".rewording")) == 0
    expect cys.texts(css(".strip p")) == ["Waiting for Ann: API", "Reworded. It was “API v2”."]

    ann.send(Server.items.end(api, :finished))
    wait(2m + 5s)
    expect bos.texts(css(".ending p")) == ["Ann finished “API” 2 minutes ago"]
    expect cys.texts(css(".ending p")) == ["Ann finished “API” (it was “API v2”) 2 minutes ago"]
  })
}

test "dismissing a rewording keeps the wait, and covers only the wording that was shown" {
  play(() => {
    (ann, bo) = (joined("Ann"), joined("Bo"))
    api = planned(ann, "API")
    _ = planned(bo, "Screens", [api])
    reword(ann, api, "API", "Lunch")
    tab = bo.open_tab("/")
    tab.set_network(:late_request(2s), only: "dismiss_rewording")
    tab.click("Dismiss the rewording of Lunch for Screens")
    reword(ann, api, "Lunch", "Dinner")
    wait(3s)
    expect tab.texts(css(".strip p")) == ["Waiting for Ann: Dinner", "Reworded. It was “Lunch”."]

    tab.click("Dismiss the rewording of Dinner for Screens")
    wait(3s)
    expect tab.texts(css(".strip p")) == ["Waiting for Ann: Dinner"]
  })
}

test "the news keeps the wording that was waited for, until they wait again" {
  play(() => {
    (ann, bo) = (joined("Ann"), joined("Bo"))
    api = planned(ann, "API")
    _ = planned(bo, "Screens", [api])
    for change in [Server.items.end(api, :dropped), Server.items.reopen(api)] { ann.send(change) }

    reword(ann, api, "API", "Lunch")
    tab = bo.open_tab("/")
    expect tab.has_text(css(".ending"), "Ann has reopened “Lunch” (it was “API”).")
    tab.click("Wait again for Lunch")
    expect tab.texts(css(".strip p")) == ["Waiting for Ann: Lunch"]
  })
}

test "nobody else can dismiss a rewording" {
  play(() => {
    (ann, bo) = (joined("Ann", :admin), joined("Bo"))
    api = planned(ann, "API")
    screens = planned(bo, "Screens", [api])
    reword(ann, api, "API", "Lunch")
    expect ann.send(Server.waits.dismiss_rewording(screens, api, "Lunch")) fails e
      and e.kind is :forbidden
    expect bo.open_tab("/").is_visible("Reworded. It was “API”.")
  })
}
