import test_tabs { css, open_tab, wait }
import ../testing/reading { attribute_of, extent_in, is_near, text_of }
import ../testing/steps { give }

with test_tabs

// Move 127 runs from second 15,563 to 15,615, at 02:19:23. Zooming into it adds 66 on each side.
test "a move, the ruler, a cursor and the playhead are each drawn at their own seconds" {
  tab = open_tab("/")
  tab.set_frame_rate(10)
  for key in ["j", "]"] { tab.press(key) }
  wait(500ms)
  tab.type("Moment", "20")
  (left, right) = extent_in(tab, ".surface", css(".leg.chosen"))
  expect is_near(left, 66.0 / 184.0) and is_near(right, 118.0 / 184.0)
  expect is_near(extent_in(tab, ".surface", css(".ruler span", text: "02:20:00")).0, 103.0 / 184.0)
  expect is_near(extent_in(tab, ".surface", css(".playhead")).0, 86.0 / 184.0)
  cursor = extent_in(tab, ".surface", css(".cursor.last"))
  expect is_near((cursor.0 + cursor.1) / 2.0, 118.0 / 184.0)
}

// Before that move, the hook waits for 178 seconds, and then takes 9 to come down and settle.
test "each activity's blocks cover its own seconds" {
  tab = open_tab("/")
  expect attribute_of(tab, ".activities [data-tone=loading]", "d").contains("M15563 0H15615V1")
  waits = attribute_of(tab, ".activities [data-tone=waiting_for_truck]", "d")
  expect waits.contains("M15376 0H15554V1") and not waits.contains("M15563 ")
  expect attribute_of(tab, ".hoist [data-tone=waiting_for_truck]", "d") == waits
}

test "each leg has its own kind's color, and lost seconds are shaded behind the signals" {
  tab = open_tab("/")
  tab.click(css(".cause[data-tone=unknown]"))
  wait(1s)
  expect attribute_of(tab, ".leg.chosen", "data-tone") == "incomplete_move"
  lost = attribute_of(tab, ".activities [data-tone=no_signal]", "d")
  expect lost != "" and attribute_of(tab, ".hoist [data-tone=no_signal]", "d") == lost
}

// The page opens with 2,100 seconds in view, and the cursors 150 seconds in from each edge.
test "just what's outside the cursors is dimmed" {
  tab = open_tab("/")
  surface = tab.bounding_box(css(".surface"))
  [left, right] = tab.bounding_boxes(css(".veil")) else panic("there should be two veils")
  expect is_near((left.x - surface.x) / surface.width, 0.0)
  expect is_near((right.x - surface.x) / surface.width, 1950.0 / 2100.0)
  expect [left, right].all(veil => is_near(veil.width / surface.width, 150.0 / 2100.0))
}

// The strip has 2,100 seconds from 02:09:17, and the first gust takes 897 from 02:10:09.
test "the strip names each stop's own reason, over its seconds" {
  tab = open_tab("/?ship=3")
  give(tab, "02:10:09", "High wind")
  (left, right) = extent_in(tab, ".surface", css(".reason", text: "High wind"))
  expect is_near(left, 52.0 / 2100.0) and is_near(right, 949.0 / 2100.0)
  expect text_of(tab, ".reason span") == "High wind | None given"
}

test "a reason is left out where it would be cut off" {
  tab = open_tab("/?ship=3&reasons=021009-meal_break.022828-crane_fault")
  tab.resize(360, 740)
  expect text_of(tab, ".reason span") == "Meal break | Crane fault"
  tab.click("Zoom out")
  expect text_of(tab, ".reason span") == ""
  for width in 360..520 by 10 {
    tab.resize(width, 740)
    if not tab.is_visible(css(".reason span")) { continue }
    room = tab.bounding_boxes(css(".reason"))[0].width
    expect tab.bounding_boxes(css(".reason span")).all(label => label.width <= room)
  }

  expect text_of(tab, ".reason span").starts_with("Meal break | Crane fault")
}
