// Showing the delay, the cards and the four figures in whole minutes.
import test_tabs { BrowserTab, css, open_tab, wait }
import ../testing/reading { attribute_of, four_figures, text_of, unquoted }
import ../testing/steps { download_statement, give, give_wind_and_break, open_on_touch_screen }

with test_tabs

fn open_ticked(address: Str) -> BrowserTab {
  tab = open_tab(address)
  tab.click("Whole minutes")
  tab
}

fn delay_and_figures(tab: BrowserTab) -> Text { text_of(tab, ".verdict em, .answers dd") }

// The statement's delay and four figures.
fn minutes_in_statement(tab: BrowserTab) -> List<Text> {
  lines = unquoted(download_statement(tab))
  [3, 6, 7, 8, 9].map(row => Text(lines[row].cut_last(',').1 else panic("a row has one cell")))
}

test "ship 3 is in whole minutes while the box is ticked, and the figures follow a reason" {
  tab = open_tab("/?ship=3")
  give_wind_and_break(tab)
  expect not tab.is_checked("Whole minutes")
  tab.click("Whole minutes")
  expect text_of(tab, ".verdict h2") == "Sebou Heron left 1h 14m late"
  expect text_of(tab, ".cause")
    == "Stoppages +46m | Truck waits +16m | Reshuffles +11m | Not known +1m | Crane travel +0m"
  expect four_figures(tab) == "+17m | +11m | +45m | +1m"
  expect text_of(tab, ".stops tbody tr").starts_with("00:29:08 20m 58s ")

  tab.click("Whole minutes")
  expect delay_and_figures(tab) == "1h 13m 48s late | +17m 06s | +11m 13s | +44m 44s | +45s"

  tab.click("Whole minutes")
  give(tab, "00:29:08", "High wind")
  expect four_figures(tab) == "−4m | +11m | +1h 06m | +1m"
  expect minutes_in_statement(tab) == ["74", "-4", "11", "66", "1"]
}

test "the box stays ticked for the next ship, but not after a reload" {
  tab = open_ticked("/?ship=26")
  expect delay_and_figures(tab) == "53m late | −1m | +48m | +0m | +6m"
  tab.click("Next ship")
  expect tab.is_checked("Whole minutes") and tab.address() == "/?ship=27"
  expect delay_and_figures(tab) == "1h 28m late | +26m | +15m | +0m | +47m"
  expect text_of(tab, ".cause[data-tone=travel]") == "Crane travel +0m"
  tab.reload()
  expect not tab.is_checked("Whole minutes")
  expect text_of(tab, ".cause[data-tone=travel]") == "Crane travel −11s"
}

test "a delay that's nearly an hour becomes one" {
  tab = open_tab("/?ship=104")
  expect text_of(tab, ".verdict em") == "59m 49s late"
  tab.click("Whole minutes")
  expect delay_and_figures(tab) == "1h 00m late | −5m | +1h 00m | +0m | +5m"
}

test "half a minute of delay goes up" {
  tab = open_tab("/?ship=41")
  expect text_of(tab, ".verdict em") == "1h 05m 30s late"
  give(tab, "23:28:42", "Meal break")
  tab.click("Whole minutes")
  expect delay_and_figures(tab) == "1h 06m late | +10m | +51m | +0m | +5m"
}

// Ship 1's are +59m 32s, +11m 37s, +0s and +3m 56s. Ship 10's are +1h 02m 08s, +16m 06s,
// +0s and +5m 22s.
test "the figures add up to the delay, where their nearest minutes would be one over or one short" {
  expect delay_and_figures(open_ticked("/?ship=1")) == "1h 15m late | +59m | +12m | +0m | +4m"
  expect delay_and_figures(open_ticked("/?ship=10")) == "1h 24m late | +1h 02m | +16m | +0m | +6m"
}

test "so do the statement's, even with the box unticked" {
  expect minutes_in_statement(open_tab("/?ship=1")) == ["75", "59", "12", "0", "4"]
  expect minutes_in_statement(open_tab("/?ship=10", browser: "another"))
    == ["84", "62", "16", "0", "6"]
}

// Ship 7's are +38m 31s, +18m 05s, +2m 31s, +1m 16s and −5m 58s.
test "so do the cards, and the first of two that tie gets the minute" {
  expect text_of(open_ticked("/?ship=7"), ".verdict em, .cause strong")
    == "54m late | +39m | +18m | +2m | +1m | −6m"
}

fn all_but_the_times(tab: BrowserTab) -> List<Text> {
  var seen = tab.texts(css(".verdict p, .cause > span, .answers dt, .page > :not(.verdict)"))
  for n in 1..=5 {
    seen.push(attribute_of(tab, ".causes li:nth-child({n}) .cause", "data-tip"))
    seen.push(attribute_of(tab, ".causes li:nth-child({n}) .bar", "style"))
  }

  seen + [tab.address(), tab.value("First cursor"), tab.value("Last cursor"), tab.value("Moment")]
}

test "ticking changes nothing else, and adds no step to the history" {
  tab = open_tab("/?ship=2")
  tab.click("Next ship")
  give_wind_and_break(tab)
  tab.click(css(".cause[data-tone=trucks]"))
  wait(1s)
  tab.type("Moment", "20")
  before = all_but_the_times(tab)
  tab.click("Whole minutes")
  wait(1s)
  expect all_but_the_times(tab) == before
  tab.back()
  expect tab.address() == "/?ship=2" and tab.is_checked("Whole minutes")
}

test "the keys still work after a click on the box" {
  tab = open_ticked("/")
  tab.press("j")
  expect text_of(tab, ".closeup h2") == "Move 127"
}

test "the box is beside the figures and easy to tap, and ticking it moves nothing, at any width" {
  tab = open_on_touch_screen("/?ship=2")
  parts = css(".cause, .answers dl div, .answers label, .strip")
  for width in [320, 360, 390, 540, 800, 1080, 1150, 1280] {
    tab.resize(width, 740)
    (label, figures) =
      (tab.bounding_box(css(".answers label")), tab.bounding_box(css(".answers dl")))
    expect label.height >= 40.0 and label.y < figures.y < label.y + label.height
    expect not tab.bounding_boxes(css(".cause, .answers :is(h3, dd)")).any(it => it.overlaps(label))
    expect not tab.overflows_horizontally(css("html"))

    before = tab.bounding_boxes(parts)
    tab.tap("Whole minutes")
    expect tab.is_checked("Whole minutes") and tab.bounding_boxes(parts) == before
    tab.tap("Whole minutes")
  }
}

test "a reason can move a minute to the ship, though its seconds don't change" {
  tab = open_ticked("/?ship=4")
  expect delay_and_figures(tab) == "53m late | +36m | +13m | +0m | +4m"
  give(tab, "22:10:46", "High wind")
  expect delay_and_figures(tab) == "53m late | +35m | +14m | +0m | +4m"
  expect download_statement(tab)[7..9] == ["Ship,810,14", "Weather,13,0"]
}

test "the same time can be a minute less on a card than in a figure" {
  tab = open_tab("/?ship=30")
  expect text_of(tab, "[data-tone=reshuffles] strong") == "+3m 27s"
  expect tab.texts(css(".answers dd"))[1] == "+3m 27s"
  tab.click("Whole minutes")
  expect text_of(tab, "[data-tone=reshuffles] strong") == "+3m"
  expect delay_and_figures(tab) == "1h 05m late | +14m | +4m | +0m | +47m"
}
