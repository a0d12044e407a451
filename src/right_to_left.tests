// A name or a title that's written from right to left stays in its own place in a line.
import calls { Edit }
import test_tabs { BrowserTab, css }
import server/scenarios { TestClient, wait }
import ./account { UserName, joined }
import ./items { Title, planned }
import ./main { play }
import ./offers
import ./people { invited }
import ./roles { Role }

with scenarios, test_tabs

// Their address is made from `login`.
fn joined_as(login: Str, name: UserName, role: Role = :member) -> (TestClient, Text) {
  (member, id) = invited(login, role)
  _ = member.send(
    Server.account.rename(Edit<UserName>.of(UserName.of(login) else panic("it's short"), name))
  )
  (member, id)
}

// Checks that the line reads as `text`, and that its names and its time run from left to right. A
// time that has lost its number to a neighbor is wider than its own words.
fn check_line(tab: BrowserTab, line: Str, text: Str) {
  expect tab.texts(css("{line} p")) == [Text(text)]
  parts = tab.bounding_boxes(css("{line} p > *"))
  for i in 1..parts.size {
    expect parts[i - 1].x + parts[i - 1].width <= parts[i].x + 0.5
  }

  plain_time = tab.bounding_box(css(".news:not(.good, .answer) time"))
  for time in tab.bounding_boxes(css("{line} time, .news:not(.good, .answer) time")) {
    expect (time.width - plain_time.width).abs() < 0.5
  }
}

test "news, an answer and a wait read from left to right around a Hebrew or an Arabic name" {
  set_time_limit(2m)
  name: UserName = each("דנה", "ليلى")
  bug: Title = "תיקון באג"
  play(() => {
    (ann, (bo, _), (dana, dana_id)) = (joined("Ann"), invited("Bo"), joined_as("Dana", name))
    (fix, keys, logo, own) =
      (planned(ann, bug), planned(ann, "Keys"), planned(ann, "Logo"), planned(bo, bug))
    _ = planned(bo, "App", [fix, keys, logo, planned(dana, bug)])
    ann.send(Server.items.end(fix, :finished))
    ann.send(Server.items.end(logo, :dropped))
    ann.send(Server.offers.make(keys, dana_id))
    dana.send(Server.offers.accept(keys, "Keys"))
    bo.send(Server.offers.make(own, dana_id))
    dana.send(Server.offers.decline(own, bug))
    wait(2m + 5s)

    tab = bo.open_tab("/")
    check_line(tab, ".news.good", "Ann finished “{bug}” 2 minutes ago")
    check_line(tab, ".handover", "“Keys” passed from Ann to {name} 2 minutes ago")
    check_line(tab, ".answer", "{name} declined “{bug}” 2 minutes ago")

    // Her name is as far left before a Hebrew title as before an English one.
    expect tab.texts(css(".need p")) == ["Waiting for {name}: Keys", "Waiting for {name}: {bug}"]
    owners = tab.bounding_boxes(css(".need b"))
    expect (owners[0].x - owners[1].x).abs() < 0.5
  })
}
