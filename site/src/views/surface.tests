import test_tabs { BrowserTab, css, open_tab, wait }
import ../testing/reading { attribute_of, number_in, seconds_in, text_of }
import ../testing/steps { point_across }

with test_tabs

// The page opens with 2,100 seconds in view, and the cursors 150 seconds in from each edge.
const opening_cursors = "02:00:28 to 02:30:28"

fn cursors_shown(tab: BrowserTab) -> Text { text_of(tab, ".totals header p") }

fn seconds_between(tab: BrowserTab) -> Int { seconds_in(tab.texts(css(".move-totals dd"))[0]) }

test "a cursor is dragged without moving the strip, and can pass the other" {
  tab = open_tab("/")
  tab.hover(css(".cursor.first"))
  tab.pointer_down()
  point_across(tab, ".surface", 0.5)
  expect (seconds_between(tab) - 900).abs() <= 2 and cursors_shown(tab).ends_with("02:30:28")
  point_across(tab, ".surface", 1.01)
  tab.pointer_up()
  point_across(tab, ".surface", 0.3)
  expect cursors_shown(tab) == "02:30:28 to 02:32:58"
  expect text_of(tab, ".cursor") == "02:30:28 | 02:32:58"
  expect text_of(tab, ".strip h2") == "01:57:58 to 02:32:58"
}

test "a cursor that's taken by its label doesn't jump to the pointer" {
  tab = open_tab("/")
  label = tab.bounding_box(css(".cursor.first span"))
  tab.point_at(css(".cursor.first span"), label.width - 4.0, 5)
  tab.pointer_down()
  tab.point_at(css(".cursor.first span"), label.width - 4.0, 8)
  tab.pointer_up()
  expect cursors_shown(tab) == opening_cursors
}

// The keys show the whole shift, or one move with a cursor at each end.
test "wherever a cursor is held, it moves as far as the pointer does, to the nearest second" {
  set_time_limit(2m)
  keys = each("0", "j[]")
  (cursor, slider) = each((".cursor.first", "First cursor"), (".cursor.last", "Last cursor"))
  (part, across) = each(("", 0.1), ("", 0.9), (" span", 0.5))
  tab = open_tab("/")
  tab.set_frame_rate(10)
  for key in keys.chars { tab.press("{key}") }
  wait(1s)

  (surface, held) = (tab.bounding_box(css(".surface")), tab.bounding_box(css(cursor + part)))
  (x, y) =
    ((held.x + across * held.width).round() - surface.x, held.y + held.height / 2.0 - surface.y)
  seconds_in_view = number_in(attribute_of(tab, "svg.lock", "viewBox").split(' ').list()[2])
  before = number_in(tab.value(slider))
  tab.point_at(css(".surface"), x, y)
  tab.pointer_down()
  for pixels in [2.0, -20.0, 0.0] {
    tab.point_at(css(".surface"), x + pixels, y)
    expect number_in(tab.value(slider)) - before
      == (pixels * seconds_in_view / surface.width).round()
  }
}

test "dragging with Shift sets both cursors" {
  tab = open_tab("/")
  tab.key_down("shift")
  point_across(tab, ".surface", 0.6)
  tab.pointer_down()
  point_across(tab, ".surface", 0.4)
  tab.pointer_up()
  expect (seconds_between(tab) - 420).abs() <= 2
}

test "a cursor goes back if the touch that's dragging it is interrupted" {
  tab = open_tab("/")
  tab.finger_down(css(".cursor.last"), 7, 100)
  tab.finger_move(css(".surface"), 500, 100)
  expect cursors_shown(tab) != opening_cursors
  tab.cancel_touch()
  expect cursors_shown(tab) == opening_cursors
}

test "cursors that are out of view can be returned to, or fetched" {
  tab = open_tab("/")
  tab.click("Zoom in")
  expect not tab.is_visible(css(".cursor"))
  tab.click("Go to cursors")
  wait(1s)
  expect text_of(tab, ".cursor") == "02:00:28 | 02:30:28"
  tab.click("Zoom in")
  tab.click("Bring cursors here")
  expect text_of(tab, ".cursor") == "02:06:43 | 02:24:13"
}
