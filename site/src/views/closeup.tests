import test_tabs { BoundingBox, BrowserTab, css, open_tab, wait }
import ../invent/voyage
import ../testing/reading { attribute_of, corners_of, text_of }
import ../testing/steps { give, point_across }

with test_tabs

fn heading(tab: BrowserTab) -> Text { text_of(tab, ".closeup h2, .closeup header p") }

// Move 127 runs from 02:19:23 to 02:20:15, and the strip opens on the 2,100 seconds from 01:57:58.
const move_127 = "Move 127 | Load · Lane 3 → Row 4 · 52s"
const across_to_move_127 = 1311.0 / 2100.0

test "the page opens on the longest wait of the worst half hour" {
  tab = open_tab("/")
  expect heading(tab) == "Swing 126 | Empty swing · Row 5 → Lane 3 · 3m 38s"
  expect text_of(tab, ".pause") == "Waited 2m 58s for a truck"
  expect attribute_of(tab, ".pause", "transform") == "translate(-1900 -810)"
}

test "clicking a move zooms into it, even with a double click, and leaves the cursors" {
  tab = open_tab("/")
  point_across(tab, ".surface", across_to_move_127)
  if each(false, true) {
    tab.double_click(css(".surface"))
  } else {
    tab.pointer_down()
    tab.pointer_up()
  }

  wait(1s)
  expect heading(tab) == move_127 and text_of(tab, ".leg.chosen") == "Load"
  expect text_of(tab, ".strip h2") == "02:18:17 to 02:21:21"
  expect text_of(tab, ".totals header p") == "02:00:28 to 02:30:28"
}

// This shows the 30 seconds from 02:19:22.2, so Swing 126 has some 30 pixels at the left edge.
test "a click on the last of a leg, at the strip's edge, opens that leg" {
  tab = open_tab("/")
  tab.press("j")
  wait(1s)
  for _ in 0..3 { tab.press("=") }
  tab.scroll_by(css(".surface"), -tab.bounding_box(css(".surface")).width * 11.8 / 30.0, 0)
  point_across(tab, ".leg[data-tone=empty_swing]", 0.5)
  tab.pointer_down()
  tab.pointer_up()
  expect heading(tab).starts_with("Swing 126")
}

test "a drag chooses nothing" {
  tab = open_tab("/")
  point_across(tab, ".surface", 0.2)
  tab.pointer_down()
  point_across(tab, ".surface", 0.3)
  tab.pointer_up()
  expect heading(tab).starts_with("Swing 126")
}

test "zooming in far enough draws whatever is in the middle" {
  tab = open_tab("/")
  for _ in 0..2 { tab.click("Zoom in") }
  expect heading(tab).starts_with("Swing 126")
  tab.click("Zoom in")
  expect heading(tab).starts_with("Move 126 | Load")
}

test "the arc is the hook's own path, from the truck to the slot that the box really went to" {
  tab = open_tab("/")
  tab.click("Later")
  voyage = voyage.invent(1)
  lift = voyage.lifts.first_where(it => it.span.from == 15563) else panic("no lift began then")
  (from, to) = (lift.job.from.top(), lift.job.to.top())
  drawn = corners_of(attribute_of(tab, ".trail .heard", "d"))
  heard = voyage.log[15563..15616].filter_map(it => it)
  expect drawn == heard.map(it => (F64(it.trolley), F64(-it.hoist)))
  expect [attribute_of(tab, ".start", "cx"), attribute_of(tab, ".start", "cy")]
    == ["{from.x}", "{-from.y}"]
  expect [attribute_of(tab, ".finish", "cx"), attribute_of(tab, ".finish", "cy")]
    == ["{to.x}", "{-to.y}"]
  expect tab.count(css(".pause")) == 0
}

test "the first leg has no start to mark, and nothing before it" {
  tab = open_tab("/")
  tab.click("Whole shift")
  wait(1s)
  point_across(tab, ".surface", 0.0005)
  tab.pointer_down()
  tab.pointer_up()
  expect heading(tab).starts_with("Swing 1 | Incomplete swing · Missing its start · at least")
  expect tab.count(css(".start")) == 0 and tab.count(css(".finish")) == 1
  expect tab.is_disabled("Earlier")
}

test "the keys stop at the first leg and at the last" {
  (fraction, key, name, button) =
    each((0.0005, "k", "Swing 1", "Earlier"), (0.9995, "j", "Swing 190", "Later"))
  tab = open_tab("/")
  tab.click("Whole shift")
  wait(1s)
  point_across(tab, ".surface", fraction)
  tab.pointer_down()
  tab.pointer_up()
  tab.press(key)
  expect text_of(tab, ".closeup h2") == name and tab.is_disabled(button)
}

test "a cause's card opens its worst leg, and a break isn't called a wait for a truck" {
  tab = open_tab("/")
  tab.click(css(".cause[data-tone=stoppages]"))
  expect heading(tab) == "Swing 95 | Empty swing · Lane 2 → Row 14 · 24m 22s"
  expect text_of(tab, ".pause") == "Stood still for 22m 59s"
}

test "the picture names a stop's reason while it isn't the one that it started with" {
  tab = open_tab("/")
  tab.click("02:55:32")
  expect text_of(tab, ".pause") == "Waited 3m 09s for a truck"
  give(tab, "00:35:49", "Meal break")
  expect text_of(tab, ".pause") == "Waited 3m 09s for a truck"
  give(tab, "02:55:32", "Crane fault")
  expect text_of(tab, ".pause") == "Crane fault, 3m 09s"
  give(tab, "02:55:32", "None given")
  expect text_of(tab, ".pause") == "None given, 3m 09s"
  give(tab, "02:55:32", "Late truck")
  expect text_of(tab, ".pause") == "Waited 3m 09s for a truck"
}

// A box is gripped 4 seconds into this stop of 2m 58s.
test "a stop's reason is named on both sides of its grip, each with its own seconds" {
  tab = open_tab("/?ship=2&reasons=233037-ships_gear")
  tab.click("23:30:37")
  expect text_of(tab, ".pause") == "Ship's gear, 2m 54s"
  tab.click("Earlier")
  expect text_of(tab, ".pause") == "Ship's gear, 4s"
}

// The picture is 8,400 centimeters wide, and its top left corner is at -3700, -3050.
test "the arc doesn't run through the label of a parked hook, on a desk or a phone" {
  tab = open_tab("/?ship=3")
  tab.resize(each(1280, 360), 800)
  expect text_of(tab, ".pause") == "Stood still for 14m 57s"
  (scene, label) = (tab.bounding_box(css(".scene")), tab.bounding_box(css(".pause text")))
  scale = scene.width / 8400.0
  for (x, y) in corners_of(attribute_of(tab, ".trail .heard", "d")) {
    (left, top) = (scene.x + (x + 3700.0) * scale, scene.y + (y + 3050.0) * scale)
    expect not label.overlaps(BoundingBox { x: left - 1.0, y: top - 1.0, width: 2.0, height: 2.0 })
  }

  expect scene.x <= label.x and scene.y <= label.y
}

// The fingers spread evenly from Move 127, which is three quarters of the way across.
test "a pinch draws the move that's under the fingers" {
  tab = open_tab("/")
  tab.click("Zoom in")
  x = tab.bounding_box(css(".surface")).width * (1311.0 - 525.0) / 1050.0
  tab.finger_down(css(".surface"), x - 20.0, 80)
  tab.finger_down(css(".surface"), x + 20.0, 80, finger: 2)
  tab.finger_move(css(".surface"), x - 100.0, 80)
  tab.finger_move(css(".surface"), x + 100.0, 80, finger: 2)
  expect heading(tab) == move_127
}
