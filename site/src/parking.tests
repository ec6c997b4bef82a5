// Who answers for the crane's trip to a stop behind the lanes, and back.
import test_tabs { BrowserTab, open_tab }
import ./testing/reading { four_figures, text_of }
import ./testing/steps { download_statement, give, open_whole_shift }

with test_tabs

fn reshuffles_and_travel(tab: BrowserTab) -> Text {
  text_of(tab, "[data-tone=reshuffles] strong") + " | " + text_of(tab, "[data-tone=travel] strong")
}

// Swing 72 has 112 seconds of travel, and leads to a reshuffle.
test "ship 2's trip to its break is the terminal's, whatever the stop's reason" {
  tab = open_whole_shift(2)
  expect four_figures(tab) == "+7m 11s | +57m 06s | +0s | +7m 10s"
  expect reshuffles_and_travel(tab) == "+57m 06s | −1m 31s"
  expect text_of(tab, ".verdict h2 em") == "1h 11m 27s late"
  expect text_of(tab, ".rates dd") == "22.7 | 29.8"

  give(tab, "23:43:25", "Meal break")
  expect four_figures(tab) == "+9m 18s | +57m 06s | +0s | +5m 03s"
  expect download_statement(tab)[6..10]
    == ["Terminal,558,9", "Ship,3426,57", "Weather,0,0", "Not settled,303,5"]
}

// Swing 71 has 70 seconds of travel, and Swing 72 has 12.
test "a gap parts ship 17's way back from its break, and both swings are crane travel" {
  tab = open_tab("/?ship=17")
  expect text_of(tab, "[data-tone=travel] strong") == "−9m 29s"
  expect four_figures(tab) == "+21s | +52m 16s | +0s | +7m 46s"
}

test "ship 24's trip to its break is crane travel, though it leads to a move from truck to truck" {
  tab = open_tab("/?ship=24")
  expect reshuffles_and_travel(tab) == "+8m 42s | +53s"
  expect four_figures(tab) == "+33m 19s | +5m 43s | +0s | +45m 35s"
}

// The test of the cards on any ship found this one, which was mostly short of trucks.
test "ship 400's trip to its break is crane travel too" {
  expect reshuffles_and_travel(open_tab("/?ship=400")) == "+19m 22s | −8m 03s"
}

test "ship 65's trip to its break is still not known, since it leads to an incomplete move" {
  tab = open_tab("/?ship=65")
  expect text_of(tab, "[data-tone=unknown] strong") == "+5m 14s"
  expect four_figures(tab) == "+11m 14s | +59m 25s | +0s | +5m 16s"
  tab.click("23:43:39")
  for key in ["i", "o"] { tab.press(key) }
  expect text_of(tab, ".closeup h2, .totals header p") == "Swing 74 | 23:42:45 to 00:04:34"
  expect text_of(tab, ".footnote").contains("The moves an hour leave out 1m 47s ")
  expect text_of(tab, ".rates dd") == "0.0 | 0.0"

  give(tab, "23:43:39", "Meal break")
  expect text_of(tab, ".rates dd") == "0.0 | –"
  expect four_figures(tab) == "+11m 16s | +59m 25s | +0s | +5m 14s"
}
