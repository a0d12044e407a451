import test_tabs { BrowserTab, css }
import server/scenarios { wait }
import ./example_team { example_week, tangled_team }
import ./helpers { hand_over, joined, planned }
import ./items { Outcome }
import ./main { play }
import ./waits

with scenarios, test_tabs

test "a member has no way to the lead's screen or its setting" {
  play(() => {
    ann = joined("Ann")
    expect not ann.open_tab("/").is_visible("Waits")
    expect ann.send(Server.overview.get()) fails e and e.kind is :forbidden
    expect ann.send(Server.overview.set_stale_after(9)) fails e and e.kind is :forbidden
  })
}

test "an item goes stale on its third working day, unless the lead allows longer" {
  play(() => {
    (ann, lee) = (joined("Ann"), joined("Lee", :lead))
    wait(48h)
    _ = planned(ann, "Wednesday's")
    wait(24h)
    _ = planned(ann, "Thursday's")
    wait(96h)
    tab = ann.open_tab("/")
    expect tab.texts(css(".age")) == ["Stale, 5 days old", "4 days old"]

    lee.open_tab("/waits").type("Items go stale after", "4")
    wait(3s)
    expect tab.texts(css(".age")) == ["5 days old", "4 days old"]
  })
}

test "the lead's totals and table cover every open item" {
  play(() => {
    (ann, bo, lee) = (joined("Ann"), joined("Bo"), joined("Lee", :lead))
    (_, api) = (planned(lee, "Budget"), planned(ann, "API"))
    wait(72h)
    _ = planned(lee, "Launch", [planned(bo, "App", [api]), planned(bo, "Site", [api])])
    ann.send(Server.items.end(planned(ann, "Keys"), :finished))

    tab = lee.open_tab("/waits")
    expect tab.texts(css(".stats dd")) == ["5", "2", "2", "0"]
    expect tab.texts(css("tbody td")).chunks(6).map(row => row.join("|")) == [
      "API|Ann||2|3|Stale",
      "App|Bo|Ann|1|0|Fresh",
      "Site|Bo|Ann|1|0|Fresh",
      "Budget|Lee||0|3|Stale",
      "Launch|Lee|Bo|0|0|Fresh",
    ]
  })
}

test "circles are spelled out for the lead, and go when they're broken" {
  play(() => {
    (ann, bo, lee) = (joined("Ann"), joined("Bo"), joined("Lee", :lead))
    api = planned(ann, "API")
    launch = planned(lee, "Launch", [planned(bo, "App", [api])])
    ann.send(Server.waits.add(api, launch))
    _ = planned(bo, "Hiring", [planned(lee, "Budget")])

    tab = lee.open_tab("/waits")
    tab.click("1 circle that isn't a deadlock")
    expect tab.texts(css(".circles .kind")) == ["Deadlock", "Circle"]
    expect tab.texts(css(".circles .title")) == [
      "Ann waits for Lee, who waits for Bo, who waits for Ann.",
      "Bo waits for Lee, who waits for Bo.",
    ]
    expect tab.texts(css(".stats dd")) == ["5", "3", "0", "3"]
    expect bo.open_tab("/").count(css(".deadlocked")) == 1

    lee.send(Server.items.end(launch, :dropped))
    wait(3s)
    expect tab.count(css(".circles li")) == 0
  })
}

test "the lead isn't told that two people in a deadlock may clear it by waiting" {
  play(() => {
    (ann, lee) = (joined("Ann"), joined("Lee", :lead))
    budget = planned(lee, "Budget")
    lee.send(Server.waits.add(budget, planned(ann, "Quote", [budget])))
    _ = planned(ann, "Hiring", [budget])
    tab = lee.open_tab("/waits")
    tab.click(css(".fold button"))
    expect not tab.has_text(css(".circles"), "may clear by itself")
  })
}

test "the advice on a deadlock changes when one person comes to have all of its items" {
  play(() => {
    (ann, lee) = (joined("Ann"), joined("Lee", :lead))
    budget = planned(lee, "Budget")
    quote = planned(ann, "Quote", [budget])
    lee.send(Server.waits.add(budget, quote))
    _ = planned(ann, "Hiring", [budget])
    tab = lee.open_tab("/waits")
    tab.click("1 circle that isn't a deadlock")
    expect tab.texts(css(".circles small")) == [
      "Their items wait for each other, so none can go first. They need to talk.",
      "Some of these waits are in a deadlock above, so start with that.",
    ]

    hand_over(ann, quote, lee)
    wait(3s)
    expect tab.texts(css(".circles :is(.kind, .title, small, .fold)")) == [
      "Deadlock",
      "Lee's own items wait for each other.",
      "None can go first, so they need to take a wait off.",
    ]
  })
}

test "a deadlock stays in view, and the other circles are one line that opens" {
  play(() => {
    tab = tangled_team().open_tab("/waits")
    expect tab.texts(css(".circles .kind, .fold"))
      == ["Deadlock", "4 circles that aren't deadlocks"]
    tab.click("4 circles that aren't deadlocks")
    expect tab.texts(css(".circles .kind")) == ["Deadlock", "Circle", "Circle", "Circle", "Circle"]
  })
}

test "a circle is said to clear by itself just if none of its waits is in a deadlock" {
  stride = each(1, 5, 7, 11)
  play(() => {
    team = [joined("Lee", :lead), joined("Ann"), joined("Bo")]
    ids = List.filled_by(6, n => planned(team[n % 3], "Work"))
    tab = team[0].open_tab("/waits")

    // Each stride adds all the waits that these items can have, in an order of its own.
    for step in 0..36 {
      (waiting, needed) = (step * stride / 6 % 6, step * stride % 6)
      if waiting % 3 == needed % 3 { continue }
      team[waiting % 3].send(Server.waits.add(ids[waiting], ids[needed]))
      wait(3s)
      if tab.count(css(".fold [aria-expanded=false]")) == 1 { tab.click(css(".fold button")) }
      listed = team[0].send(Server.overview.get()).circles
      expect tab.texts(css(".circles small")).map(advice => advice.contains("may clear by itself"))
        == listed.map(circle => circle.arrows.all(arrow => arrow.mark is :circle))
    }
  })
}

// ## The diagram

// The title of the box that has this point on its left or right side.
fn box_at(tab: BrowserTab, x: Int, y: Int) -> Text {
  for i, title in tab.texts(css(".box .title")) {
    frame = css(".frame:nth-of-type({i + 1})")
    [left, top, width, height] = ["x", "y", "width", "height"].filter_map(
      name => tab.attribute(frame, name)?.to_int()
    ) else panic("a box has a place and a size")
    if (x == left or x == left + width) and top < y < top + height { return title }
  }

  "nothing"
}

// Reads each arrow as a person would, by the boxes at its two ends and by its style.
fn drawn_arrows(tab: BrowserTab) -> List<Text> {
  List
    .filled_by(tab.count(css(".arrow")), i => {
      selector: Text = ".arrow:nth-of-type({i + 1})"
      path = tab.attribute(css(selector), "d") else ""
      numbers = path.words().list().filter_map(word => word.to_int())
      end = numbers[numbers.size - 2..]
      marks =
        ["ordinary", "circle", "deadlock"].filter(mark => tab.count(css("{selector}.{mark}")) == 1)
      "{box_at(tab, numbers[0], numbers[1])} > {box_at(tab, end[0], end[1])}: {marks.join(" ")}"
    })
    .sorted()
}

test "the diagram has each wait the right way round, with stale items and circles marked" {
  play(() => {
    (ann, bo, cy, lee) = (joined("Ann"), joined("Bo"), joined("Cy"), joined("Lee", :lead))
    (api, _) = (planned(ann, "API"), planned(cy, "Expenses"))
    wait(72h)
    app = planned(bo, "App", [api])
    ann.send(Server.waits.add(api, app))
    _ = (planned(cy, "Docs", [app]), planned(bo, "Icons", [planned(cy, "Logo")]))
    _ = (planned(lee, "Launch", [api]), planned(lee, "Lunch"))

    tab = lee.open_tab("/waits")
    expect drawn_arrows(tab) == [
      "API > App: deadlock",
      "App > API: deadlock",
      "Docs > App: circle",
      "Icons > Logo: circle",
      "Launch > API: ordinary",
    ]
    expect tab.texts(css(".box .title"))
      == ["API", "App", "Icons", "Expenses", "Docs", "Logo", "Launch"]
    expect tab.texts(css(".box .owner")) == ["Ann", "Bo", "Bo", "Cy", "Cy", "Cy", "Lee"]
    expect tab.texts(css(".box b")) == ["Holds up 3", "Holds up 3", "Holds up 1"]
    expect tab.texts(css(".box.stale .title")) == ["API", "Expenses"]
    expect tab.texts(css(".box.deadlock .title")) == ["API", "App"]

    tab.click(css(".fold button"))
    tab.click(css(".circles .circle [aria-pressed]"))
    expect tab.texts(css(".faded .title")) == ["API", "Expenses", "Launch"]
    expect tab.count(css(".arrow.faded")) == 3
    tab.click(css(".fold button"))
    expect tab.count(css(".faded")) == 0
  })
}

test "the lead opens a box to see whom it holds up" {
  play(() => {
    tab = example_week().0.open_tab("/waits")
    tab.click(css(".box", showing: "Build refunds"))
    expect tab.texts(css(".waiters .title")) == ["Erin Walsh", "Maya Okafor"]
    expect tab.texts(css("dialog .need b")) == ["Priya Nair", "Lena Vogt"]
  })
}

test "a box's sheet closes when its item is finished, and stays closed if that's reopened" {
  play(() => {
    (ann, lee) = (joined("Ann"), joined("Lee", :lead))
    api = planned(ann, "API", [planned(lee, "Keys")])
    tab = lee.open_tab("/waits")
    tab.click(css(".box", showing: "API"))
    for change in [Server.items.end(api, :finished), Server.items.reopen(api)] {
      ann.send(change)
      wait(3s)
      expect tab.count(css("dialog")) == 0
    }
  })
}

test "once what the lead had chosen has gone, their screen stays like a fresh one" {
  choice = each(css(".box", showing: "API"), css(".circles button"))
  outcome = each(Outcome.finished, Outcome.dropped)
  play(() => {
    (ann, lee) = (joined("Ann"), joined("Lee", :lead))
    keys = planned(lee, "Keys")
    api = planned(ann, "API", [keys])
    lee.send(Server.waits.add(keys, api))
    (tab, untouched) = (lee.open_tab("/waits"), lee.open_tab("/waits"))
    tab.click(choice)

    ann.send(Server.items.end(api, outcome))
    wait(3s)
    ann.send(Server.items.reopen(api))
    ann.send(Server.waits.add(api, keys))
    lee.send(Server.waits.add(keys, api))
    wait(3s)
    expect tab.count(css("[aria-pressed=true]")) == 0 and tab.screen() == untouched.screen()
  })
}

test "with nothing to draw, the lead is told so" {
  play(() => {
    tab = joined("Lee", :lead).open_tab("/waits")
    expect tab.has_text(css("main"), "Nobody is waiting for anybody")
      and tab.count(css(".diagram")) == 0
  })
}

test "a stale item is drawn even if nobody is waiting for anything" {
  play(() => {
    lee = joined("Lee", :lead)
    _ = planned(lee, "Budget")
    wait(72h)
    expect lee.open_tab("/waits").texts(css(".box.stale .title")) == ["Budget"]
  })
}
