// The page as a whole: the README's example, the keys, a phone's screen, and random steps.
import test_tabs { css, open_tab, role, wait }
import ./testing/reading { four_figures, text_of }
import ./testing/steps { download_statement, give_wind_and_break, open_on_touch_screen }

with test_tabs

test "the README's walk through ship 3 goes as it says" {
  tab = open_tab("/?ship=3")
  expect text_of(tab, ".verdict h2") == "Sebou Heron left 1h 13m 48s late"
  expect tab.texts(css(".cause"))[0] == "Stoppages +45m 42s"
  expect four_figures(tab) == "+16m 08s | +11m 13s | +0s | +46m 27s"
  tab.click("02:10:09")
  expect text_of(tab, ".pause") == "Stood still for 14m 57s"
  give_wind_and_break(tab)
  expect four_figures(tab) == "+17m 06s | +11m 13s | +44m 44s | +45s"
  tab.click("Whole minutes")
  expect four_figures(tab) == "+17m | +11m | +45m | +1m"
  expect download_statement(tab)[6..10]
    == ["Terminal,1026,17", "Ship,673,11", "Weather,2684,45", "Not settled,45,1"]
}

test "keys step through the legs, and put the cursors round exactly one move" {
  tab = open_tab("/")
  for key in ["j", "j", "k", "[", "]"] { tab.press(key) }
  expect text_of(tab, ".closeup h2") == "Move 127"
  expect text_of(tab, ".totals header p") == "02:19:23 to 02:20:15"
  expect text_of(tab, ".move-totals dd") == "52s | 1 | 69.2"
  tab.press("p")
  expect tab.is_visible("Play")
}

// The page opens on Swing 133, which runs from 02:09:28 to 02:25:36.
test "i and o move the cursors, as the brackets do" {
  (first, last) = each(("[", "]"), ("i", "o"))
  tab = open_tab("/?ship=3")
  expect text_of(tab, ".totals header p") == "02:11:47 to 02:41:47"
  tab.press(first)
  expect text_of(tab, ".totals header p") == "02:09:28 to 02:41:47"
  tab.press(last)
  expect text_of(tab, ".totals header p") == "02:09:28 to 02:25:36"
}

// The page opens on Swing 126. These end on Swing 127, and on Swing 125.
test "a key that would put one cursor past the other takes both to the chosen leg" {
  (keys, shown) = each(
    (["]", "j", "j", "["], "02:20:15 to 02:22:22"),
    (["[", "k", "k", "]"], "02:12:34 to 02:14:52"),
  )
  tab = open_tab("/")
  for key in keys { tab.press(key) }
  expect text_of(tab, ".totals header p") == shown
}

test "keys zoom and pan, also after going to another ship and back" {
  tab = open_tab("/")
  tab.click("Next ship")
  tab.click("Previous ship")
  for key in ["l", "l", "h"] { tab.press(key) }
  expect text_of(tab, ".strip h2") == "02:04:58 to 02:39:58"
  for key in ["=", "=", "-"] { tab.press(key) }
  expect text_of(tab, ".strip h2") == "02:13:43 to 02:31:13"
  tab.press("0")
  wait(1s)
  expect text_of(tab, ".strip h2") == "22:00:00 to 04:28:47"
}

test "typing in the search box runs no shortcut" {
  tab = open_tab("/")
  tab.type(role(:field, "Search"), "jp0")
  expect text_of(tab, ".closeup h2") == "Swing 126"
}

test "the page fits a phone" {
  tab = open_tab("/?ship=2")
  tab.resize(360, 740)
  expect not tab.overflows_horizontally(css("html"))
}

test "the page fits the smallest touch screen, where Due doesn't cover the hour before it" {
  tab = open_on_touch_screen("/?ship=3&reasons={"x".repeat(200)}")
  expect not tab.overflows_horizontally(css("html"))
  due = tab.bounding_box(css(".overtime"))
  expect not tab.bounding_boxes(css(".hours > span")).any(hour => hour.overlaps(due))
}

test "nothing that someone does at random makes the page panic" {
  set_time_limit(3m)
  tab = open_tab("/")
  tab.set_frame_rate(4)
  tab.run_random_steps(40)
}
