// Zooming in on the diagram of the waits, on a laptop. These need a layout, so they run in
// Chromium.
import test_tabs { BoundingBox, BrowserTab, css }
import server/scenarios { TestClient, wait }
import ./account { joined }
import ./items { planned }
import ./main { play }

with scenarios, test_tabs

// Three people have this many items in one chain. The first of them is the lead.
fn team_with_chain(length: Int) -> List<TestClient> {
  team: List<TestClient> = [joined("Lee", :lead), joined("Ann"), joined("Bo")]
  var last = planned(team[0], "Step 0")
  for n in 1..length { last = planned(team[n % 3], "Step {n}", [last]) }

  team
}

fn is_within(inner: BoundingBox, outer: BoundingBox) -> Bool {
  outer.x <= inner.x
    and inner.x + inner.width <= outer.x + outer.width
    and outer.y <= inner.y
    and inner.y + inner.height <= outer.y + outer.height
}

fn frame_of(tab: BrowserTab) -> BoundingBox { tab.bounding_box(css(".zoomable-frame")) }

// A title's type is 14 pixels in a box that's 216 wide.
fn type_size(tab: BrowserTab) -> F64 { tab.bounding_boxes(css(".box"))[0].width * 14.0 / 216.0 }

// Whether the frame has a whole box that no button covers, and the arrows on both sides of it.
// Those cross a gap that's a third as wide as the box.
fn shows_a_box(tab: BrowserTab) -> Bool {
  (frame, buttons) = (frame_of(tab), ["Zoom in", "Zoom out"].map(it => tab.bounding_box(it)))
  tab.bounding_boxes(css(".box")).any(box => {
    gap = box.width / 3.0
    is_within(BoundingBox { ..box, x: box.x - gap, width: box.width + 2.0 * gap }, frame)
      and not buttons.any(button => button.overlaps(box))
  })
}

// Checks that the diagram opens whole, and then presses "Zoom in" until the titles can be read.
fn zoom_until_readable(tab: BrowserTab, width: Int, box_count: Int) {
  tab.resize(width, 700)
  tab.visit("/waits")
  frame = frame_of(tab)
  expect tab.bounding_boxes(css(".box")).count(box => is_within(box, frame)) == box_count
  while type_size(tab) < 12.0 {
    tab.click("Zoom in")
    wait(1s)
  }
}

test "zooming in on a long chain reaches a whole box that can be read" {
  set_time_limit(3m)
  length = each(12, 20, 100)
  play(() => {
    tab = team_with_chain(length)[0].open_tab("/")
    for width in [1280, 800] {
      zoom_until_readable(tab, width, length)
      expect shows_a_box(tab)
    }
  })
}
