import test_tabs { css }
import server/scenarios { wait }
import ./account { joined }
import ./items { planned }
import ./main { play }
import ./waits

with scenarios, test_tabs

test "a member has no way to the lead's screen or its setting" {
  play(() => {
    ann = joined("Ann")
    expect not ann.open_tab("/").is_visible("Waits")
    expect ann.send(Server.overview.get()) fails e and e.kind is :forbidden
    expect ann.send(Server.overview.set_stale_after(9)) fails e and e.kind is :forbidden
  })
}

test "an item goes stale on its third working day, unless the lead allows longer" {
  play(() => {
    (ann, lee) = (joined("Ann"), joined("Lee", :lead))
    wait(48h)
    _ = planned(ann, "Wednesday's")
    wait(24h)
    _ = planned(ann, "Thursday's")
    wait(96h)
    tab = ann.open_tab("/")
    expect tab.texts(css(".age")) == ["Stale, 5 days old", "4 days old"]

    lee.open_tab("/waits").type("Items go stale after", "4")
    wait(3s)
    expect tab.texts(css(".age")) == ["5 days old", "4 days old"]
  })
}

test "the lead's totals and table cover every open item" {
  play(() => {
    (ann, bo, lee) = (joined("Ann"), joined("Bo"), joined("Lee", :lead))
    (_, api) = (planned(lee, "Budget"), planned(ann, "API"))
    wait(72h)
    _ = planned(lee, "Launch", [planned(bo, "App", [api]), planned(bo, "Site", [api])])
    ann.send(Server.items.end(planned(ann, "Keys"), :finished))

    tab = lee.open_tab("/waits")
    expect tab.texts(css(".stats dd")) == ["5", "2", "2", "0"]
    expect tab.texts(css("tbody td")).chunks(6).map(row => row.join("|")) == [
      "API|Ann||2|3|Stale",
      "App|Bo|Ann|1|0|Fresh",
      "Site|Bo|Ann|1|0|Fresh",
      "Budget|Lee||0|3|Stale",
      "Launch|Lee|Bo|0|0|Fresh",
    ]
  })
}

test "circles are spelled out for the lead, and go when they're broken" {
  play(() => {
    (ann, bo, lee) = (joined("Ann"), joined("Bo"), joined("Lee", :lead))
    api = planned(ann, "API")
    launch = planned(lee, "Launch", [planned(bo, "App", [api])])
    ann.send(Server.waits.add(api, launch))
    _ = planned(bo, "Hiring", [planned(lee, "Budget")])

    tab = lee.open_tab("/waits")
    expect tab.texts(css(".circles .kind")) == ["Deadlock", "Circle"]
    expect tab.texts(css(".circles .title")) == [
      "Ann waits for Lee, who waits for Bo, who waits for Ann.",
      "Bo waits for Lee, who waits for Bo.",
    ]
    expect tab.texts(css(".stats dd")) == ["5", "3", "0", "3"]
    expect bo.open_tab("/").count(css(".deadlocked")) == 1

    lee.send(Server.items.end(launch, :dropped))
    wait(3s)
    expect tab.count(css(".circles li")) == 0
  })
}
