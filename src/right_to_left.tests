// A name or a title that's written from right to left stays in its own place in a line.
import calls { Edit }
import test_tabs { BrowserTab, css }
import server/scenarios { TestClient, wait }
import ./account { UserName }
import ./away
import ./helpers { joined, joined_with_id, march, planned, reword }
import ./items { Title }
import ./main { play }
import ./offers
import ./people
import ./roles { Role }
import ./waits

with scenarios, test_tabs

// Their address is made from `login`.
fn joined_as(login: UserName, name: UserName, role: Role = :member) -> (TestClient, Text) {
  (member, id) = joined_with_id(login, role)
  _ = member.send(Server.account.rename(Edit<UserName>.of(login, name)))
  (member, id)
}

// Checks that the line reads as `text`, and that its names and its time run from left to right. A
// time that has lost its number to a neighbor is wider than its own words.
fn check_line(tab: BrowserTab, line: Str, text: Str) {
  expect tab.texts(css("{line} p")) == [Text(text)]
  parts = tab.bounding_boxes(css("{line} p > *"))
  for i in 1..parts.size {
    expect parts[i - 1].x + parts[i - 1].width <= parts[i].x + 0.5
  }

  plain_time = tab.bounding_box(css(".ending:not(.good) time"))
  for time in tab.bounding_boxes(css("{line} time, .ending:not(.good) time")) {
    expect (time.width - plain_time.width).abs() < 0.5
  }
}

test "news, an answer and a wait read from left to right around a Hebrew or an Arabic name" {
  set_time_limit(2m)
  name: UserName = each("דנה", "ليلى")
  bug: Title = "תיקון באג"
  play(() => {
    (ann, bo, (dana, dana_id)) = (joined("Ann"), joined("Bo"), joined_as("Dana", name))
    (fix, keys, logo, own) =
      (planned(ann, bug), planned(ann, "Keys"), planned(ann, "Logo"), planned(bo, bug))
    _ = planned(bo, "App", [fix, keys, logo, planned(dana, bug)])
    ann.send(Server.items.end(fix, :finished))
    ann.send(Server.items.end(logo, :dropped))
    ann.send(Server.offers.make(keys, dana_id))
    dana.send(Server.offers.accept(keys, "Keys"))
    bo.send(Server.offers.make(own, dana_id))
    dana.send(Server.offers.decline(own, bug))
    wait(2m + 5s)

    tab = bo.open_tab("/")
    check_line(tab, ".ending.good", "Ann finished “{bug}” 2 minutes ago")
    check_line(tab, ".handover", "“Keys” passed from Ann to {name} 2 minutes ago")
    check_line(tab, ".answer", "{name} declined “{bug}” 2 minutes ago")

    // Her name is as far left before a Hebrew title as before an English one.
    expect tab.texts(css(".need p")) == ["Waiting for {name}: Keys", "Waiting for {name}: {bug}"]
    owners = tab.bounding_boxes(css(".need b"))
    expect (owners[0].x - owners[1].x).abs() < 0.5
  })
}

// ## Every screen

fn has_hebrew(text: Str) -> Bool { text.chars.any(char => char is 'א'..='ת') }

// Leaves out what's between Unicode's marks for an isolate.
fn loose_part(text: Str) -> Text {
  var depth = 0, loose = ""
  for char in text.chars {
    if char == '\u{2068}' { depth += 1 }
    if depth == 0 { loose.push_char(char) }
    if char == '\u{2069}' { depth -= 1 }
  }

  loose
}

// A <bdi> is an isolate too. An avatar's initials have a box of their own, and so does a name in
// the table's filter.
fn check_screen(tab: BrowserTab) {
  var rest = loose_part(tab.texts(css("body")).join(" ")), outside = ""
  for isolated in tab.texts(css("bdi, .avatar, label:has([type=checkbox])")) {
    (before, some(after)) = rest.cut_text(isolated) else panic("it's on the screen")
    outside.add(before)
    rest = Text(after)
  }

  outside.add(rest)
  expect outside.words().list().filter(word => has_hebrew(word)).join(" ") == ""
}

// Gives the screens each kind of line that has a name or a title, all in Hebrew. Returns Lee, an
// admin whose Today has all of its kinds.
fn hebrew_team() -> TestClient {
  ((lee, lee_id), (ann, ann_id)) = (joined_as("Lee", "לאה", :admin), joined_as("Ann", "ענת", :lead))
  ((bo, bo_id), (cy, cy_id)) = (joined_as("Bo", "בועז"), joined_as("Cy", "צבי"))
  (api, keys, logo) = (planned(ann, "ממשק"), planned(ann, "מפתחות"), planned(ann, "סמל"))
  (site, docs, budget) = (planned(bo, "אתר"), planned(bo, "תיעוד"), planned(bo, "תקציב"))
  app = planned(lee, "יישום", [api, keys, logo, site, docs, budget, planned(cy, "שרת")])
  launch = planned(bo, "השקה", [planned(ann, "בדיקה", [app])])
  ann.send(Server.waits.add(api, launch))

  reword(ann, api, "ממשק", "חדש")
  reword(ann, keys, "מפתחות", "חדש")

  for (id, title, taker, taker_id) in [
    (site, "אתר", ann, ann_id),
    (docs, "תיעוד", lee, lee_id),
    (budget, "תקציב", lee, lee_id),
  ] {
    bo.send(Server.offers.make(id, taker_id))
    taker.send(Server.offers.accept(id, Title.of(title) else panic("it's short")))
  }

  for (owner, id) in [(ann, keys), (ann, logo), (ann, site), (lee, docs)] {
    owner.send(Server.items.end(id, :finished))
    if id != keys { owner.send(Server.items.reopen(id)) }
  }

  lee.send(Server.items.end(planned(lee, "דוח"), :dropped))
  lee.send(Server.people.set_disabled(cy_id, true))
  for member in [ann, lee] { member.send(Server.away.set(march(1), march(12))) }
  ann.send(Server.offers.make(app, bo_id))
  lee.send(Server.offers.make(logo, bo_id))
  bo.send(Server.offers.decline(logo, "סמל"))
  lee.send(Server.offers.make(api, lee_id))
  lee
}

test "every name and title is isolated from its line, on every screen and in every dialog" {
  set_time_limit(2m)
  play(() => {
    tab = hebrew_team().open_tab("/")
    visits: List<(Text, List<Text>)> = [
      ("/", ["Finish יישום"]),
      ("/", ["Add a wait to תקציב"]),
      ("/", ["Offer יישום"]),
      ("/team", []),
      ("/journal", []),
      ("/waits", [css(".box", showing: "יישום")]),
      ("/waits", ["Filter by Owner"]),
      ("/people", ["Change ann@example.com", "Make member"]),
      ("/people", ["Change ann@example.com", "Disable"]),
      ("/account", []),
    ]
    for width in [1280, 390] {
      tab.resize(width, 800)
      for (address, buttons) in visits {
        tab.visit(address)
        check_screen(tab)
        for button in buttons { tab.click(button) }
        check_screen(tab)
      }
    }
  })
}

test "every name and title is isolated in a refusal" {
  play(() => {
    ((lee, lee_id), (ann, ann_id)) = (joined_as("Lee", "לאה", :admin), joined_as("Ann", "ענת"))
    (cy, cy_id) = joined_as("Cy", "צבי")
    (api, keys, site) = (planned(ann, "ממשק"), planned(ann, "מפתחות"), planned(cy, "אתר"))
    ann.send(Server.offers.make(api, lee_id))
    ann.send(Server.items.end(keys, :finished))
    lee.send(Server.people.set_disabled(cy_id, true))
    lee.send(Server.people.invite("שי", "sam@example.com", :lead))
    app = planned(lee, "יישום")
    for call in [
      Server.offers.accept(api, "ישן"),
      Server.offers.decline(api, "ישן"),
      Server.offers.withdraw(api, ann_id),
      Server.waits.add(app, keys),
      Server.waits.add(app, site),
      Server.people.invite("שי", "sam@example.com", :member),
      Server.people.set_role(ann_id, :admin, :lead),
    ] {
      expect lee.send(call) fails e
        and has_hebrew(e.message)
        and not has_hebrew(loose_part(e.message))
    }
  })
}
