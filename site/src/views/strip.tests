import test_tabs { BrowserTab, css, open_tab, wait }
import ../invent/voyage
import ../testing/reading { attribute_of, corners_of, number_in, text_of }
import ../testing/steps { point_across }

with test_tabs

// The first second in view, and how many there are.
fn in_view(tab: BrowserTab) -> (F64, F64) {
  box = attribute_of(tab, "svg.lock", "viewBox").split(' ').list().map(number_in)
  (box[0], box[2])
}

// The first ship's log has 23,327 seconds, and this shows the quarter of them in the middle.
fn open_middle_quarter() -> BrowserTab {
  tab = open_tab("/")
  tab.click("Whole shift")
  wait(1s)
  tab.click("Zoom in")
  tab.click("Zoom in")
  tab
}

test "the lines pass through the log's own readings" {
  tab = open_tab("/")
  log = voyage.invent(1).log
  hoist = corners_of(attribute_of(tab, ".hoist .trace", "d"))
  trolley = corners_of(attribute_of(tab, ".trolley .trace", "d"))
  expect hoist.size > 5000 and trolley.size > 5000
  expect hoist.all(((x, y)) => log[x.to_int_clamped(0, 99_999)].map(it => F64(it.hoist)) == -y)
  expect trolley.all(((x, y)) => log[x.to_int_clamped(0, 99_999)].map(it => F64(it.trolley)) == -y)
}

test "the lock's blocks are the lifts" {
  tab = open_tab("/")
  lifts = voyage.invent(1).lifts[..3].map(lift => lift.span)
  blocks = lifts.map(span => "M{span.from} 0H{span.to}V1H{span.from}Z").join("")
  expect attribute_of(tab, "svg.lock path", "d").starts_with(blocks)
}

test "the buttons zoom about the middle, and the ruler and the heading follow" {
  tab = open_middle_quarter()
  expect in_view(tab) == (8747.625, 5831.75)
  expect text_of(tab, ".strip h2") == "00:25:48 to 02:02:59"
  expect tab.texts(css(".ruler span")).first() == "00:30"
  tab.click("Zoom out")
  tab.click("Zoom out")
  expect in_view(tab) == (0.0, 23327.0) and tab.is_disabled("Zoom out")
}

test "a drag pans the strip, and stops when it's let go" {
  tab = open_middle_quarter()
  point_across(tab, ".surface", 0.75)
  tab.pointer_down()
  point_across(tab, ".surface", 0.25)
  tab.pointer_up()
  point_across(tab, ".surface", 0.5)
  expect (in_view(tab).0 - (8747.625 + 5831.75 / 2.0)).abs() < 6.0 and in_view(tab).1 == 5831.75
}

test "the wheel pans sideways, and leaves the strip alone when it's turned up or down" {
  tab = open_middle_quarter()
  tab.scroll_by(css(".surface"), 0, -100)
  expect in_view(tab) == (8747.625, 5831.75)
  tab.scroll_by(css(".surface"), 100, 0)
  pixel = 5831.75 / tab.bounding_box(css(".surface")).width
  expect (in_view(tab).0 - (8747.625 + 100.0 * pixel)).abs() < 0.01
}

test "two fingers zoom, and a touch that's interrupted lets go" {
  tab = open_middle_quarter()
  tab.finger_down(css(".surface"), 400, 80)
  tab.finger_down(css(".surface"), 500, 80, finger: 2)
  tab.finger_move(css(".surface"), 600, 80, finger: 2)
  expect (in_view(tab).1 - 5831.75 / 2.0).abs() < 1.0
  tab.cancel_touch()
  pinched = in_view(tab)
  point_across(tab, ".surface", 0.1)
  expect in_view(tab) == pinched
}

test "with the whole shift in view, the cursors are brought to its very ends" {
  number = each(1, 2, 3)
  tab = open_tab("/?ship={number}")
  tab.click("Whole shift")
  wait(1s)
  tab.click("Bring cursors here")
  expect tab.value("First cursor") == "0"
  expect tab.value("Last cursor") == "{voyage.invent(number).log.size}"
}
