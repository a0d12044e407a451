// How the diagram opens, and zooming in on it. These need a layout, so they run in Chromium.
import test_tabs { BoundingBox, BrowserTab, css }
import server/scenarios { TestClient, wait }
import ./away
import ./example_team { tangled_team }
import ./helpers { joined, march, planned }
import ./items
import ./main { play }

with scenarios, test_tabs

fn is_within(inner: BoundingBox, outer: BoundingBox) -> Bool {
  outer.x <= inner.x
    and inner.x + inner.width <= outer.x + outer.width
    and outer.y <= inner.y
    and inner.y + inner.height <= outer.y + outer.height
}

fn frame_of(tab: BrowserTab) -> BoundingBox { tab.bounding_box(css(".zoomable-frame")) }

// A title's type is 14 pixels in a box that's 216 wide, and can be read at 12.
fn is_readable(box: BoundingBox) -> Bool { box.width * 14.0 / 216.0 >= 12.0 }

// ## On a phone

fn check_opens_on(tab: BrowserTab, title: Str) {
  (frame, box) = (frame_of(tab), tab.bounding_box(css(".box", showing: title)))
  expect is_readable(box) and is_within(box, frame) and frame.height < 390.0
}

test "on a phone, the diagram opens at a readable size, on the item that holds up the most" {
  set_time_limit(2m)
  play(() => {
    tab = tangled_team().open_tab("/")
    for (width, height) in [(390, 844), (844, 390), (320, 568)] {
      tab.resize(width, height)
      tab.visit("/waits")
      expect tab.count(css(".box")) == 10
      check_opens_on(tab, "API")
    }
  })
}

test "on a phone, a tall diagram opens on that item too, even at its foot" {
  set_time_limit(2m)
  play(() => {
    (lee, ann, bo) = (joined("Lee", :lead), joined("Ann"), joined("Bo"))
    keys = planned(ann, "Keys")
    for n in 0..20 { _ = planned(bo, "Server {n}", [keys]) }

    _ = planned(lee, "Launch", [planned(bo, "App", [planned(ann, "API")])])
    tab = lee.open_tab("/waits")
    tab.resize(390, 844)
    check_opens_on(tab, "API")
  })
}

// ## On a laptop

// Three people have this many items in one chain. The first of them is the lead.
fn team_with_chain(length: Int) -> List<TestClient> {
  team: List<TestClient> = [joined("Lee", :lead), joined("Ann"), joined("Bo")]
  var last = planned(team[0], "Step 0")
  for n in 1..length { last = planned(team[n % 3], "Step {n}", [last]) }

  team
}

// Whether the frame has a whole box that no button covers, with its arrows. Those cross the gap to
// the next column, which is a third as wide as a box.
fn shows_a_box(tab: BrowserTab) -> Bool {
  (frame, buttons) = (frame_of(tab), ["Zoom in", "Zoom out"].map(it => tab.bounding_box(it)))
  boxes = tab.bounding_boxes(css(".box"))
  boxes.any(box => {
    before = if boxes.any(other => other.x < box.x - 1.0) { box.width / 3.0 } else { 0.0 }
    after = if boxes.any(other => other.x > box.x + 1.0) { box.width / 3.0 } else { 0.0 }
    is_within(BoundingBox { ..box, x: box.x - before, width: before + box.width + after }, frame)
      and not buttons.any(button => button.overlaps(box))
  })
}

// Checks that the diagram opens whole, and then presses "Zoom in" until the titles can be read.
fn zoom_until_readable(tab: BrowserTab, width: Int, box_count: Int) {
  tab.resize(width, 700)
  tab.visit("/waits")
  frame = frame_of(tab)
  expect tab.bounding_boxes(css(".box")).count(box => is_within(box, frame)) == box_count
  while not is_readable(tab.bounding_boxes(css(".box"))[0]) {
    tab.click("Zoom in")
    wait(1s)
  }
}

test "zooming in on a long chain reaches a whole box that can be read" {
  set_time_limit(3m)
  length = each(12, 20, 100)
  play(() => {
    tab = team_with_chain(length)[0].open_tab("/")
    for width in [1280, 800] {
      zoom_until_readable(tab, width, length)
      expect shows_a_box(tab)
    }
  })
}

type ChainLength = Int where 2 <= it <= 40
type FanSize = Int where 0 <= it <= 20
type WindowWidth = Int where 700 <= it <= 2000

// A fan of items that wait for one other goes beside the chain, above it or below it, so there may
// be no box in the middle of the drawing. Time away makes each box taller.
fn check_zooming(length: Int, fan_size: Int, has_away_line: Bool, width: Int) {
  team = team_with_chain(length)
  keys = planned(team[1], "Keys")
  for n in 0..fan_size { _ = planned(team[2], "Server {n}", [keys]) }

  if has_away_line { team[1].send(Server.away.set(march(1), march(12))) }
  tab = team[0].open_tab("/")
  zoom_until_readable(tab, width, length + (if fan_size > 0 { fan_size + 1 } else { 0 }))
  expect shows_a_box(tab)
}

test "zooming in reaches a whole box, whatever is drawn and however wide the window" (
  length: ChainLength,
  fan_size: FanSize,
  has_away_line: Bool,
  width: WindowWidth,
) {
  set_time_limit(5m)
  play(() => check_zooming(length, fan_size, has_away_line, width))
}

test "zooming in reaches a whole box when the middle of the drawing is empty" {
  set_time_limit(3m)
  (length, fan_size) = each((30, 20), (12, 20), (100, 1), (100, 8))
  play(() => check_zooming(length, fan_size, has_away_line: true, width: 800))
}

test "once zoomed in, dragging reaches every box" {
  set_time_limit(3m)
  play(() => {
    tab = team_with_chain(12)[0].open_tab("/")
    zoom_until_readable(tab, 800, 12)
    var reached = Set<Int>()
    for (from, to, times) in [(40.0, 640.0, 5), (340.0, 40.0, 17)] {
      for _ in 0..times {
        tab.point_at(css(".zoomable-frame"), from, 20.0)
        tab.pointer_down()
        tab.point_at(css(".zoomable-frame"), to, 120.0)
        wait(1s)
        tab.pointer_up()
        frame = frame_of(tab)
        for i, box in tab.bounding_boxes(css(".box")) {
          if is_within(box, frame) { reached.add(i) }
        }
      }
    }

    expect reached.size == 12
  })
}

// ## On either

test "a colleague's change doesn't move the view" {
  set_time_limit(2m)
  (width, height) = each((390, 844), (1280, 700))
  play(() => {
    team = team_with_chain(6)
    (tab, spare) = (team[0].open_tab("/"), planned(team[1], "Spare"))
    tab.resize(width, height)
    tab.visit("/waits")
    tab.click("Zoom in")
    wait(1s)
    chosen = tab.bounding_boxes(css(".box"))
    team[1].send(Server.items.end(spare, :finished))
    wait(3s)
    expect tab.texts(css(".stats dd"))[0] == "6" and tab.bounding_boxes(css(".box")) == chosen
  })
}
