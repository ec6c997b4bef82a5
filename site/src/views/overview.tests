import test_tabs { css, open_tab }
import ../testing/reading { attribute_of, text_of }
import ../testing/steps { point_across }

with test_tabs

test "the overview marks the hours, and when the ship was due" {
  tab = open_tab("/")
  expect text_of(tab, ".hours > span") == "22:00 | 23:00 | 00:00 | 01:00 | 02:00 | 03:00"
  expect text_of(tab, ".overtime") == "Due 03:13"
  (whole, late) = (tab.bounding_box(css(".hours")), tab.bounding_box(css(".overtime")))
  expect (late.width / whole.width - 4505.0 / 23327.0).abs() < 0.002
}

test "pressing the overview brings the strip there, and dragging stops at the shift's start" {
  tab = open_tab("/")
  point_across(tab, ".columns-of-shift", 0.5)
  tab.pointer_down()
  expect text_of(tab, ".strip h2").starts_with("00:56:")
  (whole, frame) = (tab.bounding_box(css(".hours")), tab.bounding_box(css(".frame")))
  expect (frame.x + frame.width / 2.0 - (whole.x + whole.width / 2.0)).abs() < 1.5
  point_across(tab, ".columns-of-shift", -0.02)
  tab.pointer_up()
  point_across(tab, ".columns-of-shift", 0.5)
  expect text_of(tab, ".strip h2") == "22:00:00 to 22:35:00"
}

test "the slider moves the cursors by key, and says so when they meet" {
  tab = open_tab("/")
  tab.press_in("First cursor", "right")
  expect text_of(tab, ".totals header p") == "02:00:29 to 02:30:28"
  tab.type("First cursor", tab.value("Last cursor"))
  expect text_of(tab, ".totals header p") == "02:30:28 to 02:30:28"
  expect tab.has_text(css(".totals"), "Drag them apart")
}

// The meal break takes up all of the five minutes from 00:40, which is second 9,600.
test "a column that's all one activity is all that activity's color" {
  tab = open_tab("/")
  column = "M9600 0H9870V-100H9600Z"
  expect attribute_of(tab, ".overview [data-tone=standing_still]", "d").contains(column)
  expect not attribute_of(tab, ".overview [data-tone=unloading]", "d").contains("M9600 ")
}

test "the slider is clear of its label and the panel's edge, and still lines up with the shift" {
  tab = open_tab("/")
  for width in [320, 390, 800, 1600] {
    tab.resize(width, 800)
    [slider, label, panel, shift] = [
      ".cursor-slider",
      ".overview b:last-of-type",
      ".strip",
      ".columns-of-shift",
    ].map(selector => tab.bounding_box(css(selector))) else panic("there should be four boxes")
    expect label.x + label.width <= slider.x and label.x - panel.x >= 12.0
    expect panel.x + panel.width - (slider.x + slider.width) >= 12.0

    // A thumb is 16 pixels wide, and its inner edge points at its cursor.
    expect (shift.x - slider.x, slider.width - shift.width) == (16.0, 32.0)
  }
}
