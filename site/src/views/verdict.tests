import test_tabs { css, open_tab }
import ../invent/truth { reasons_from, true_answers, true_stops }
import ../invent/voyage { ShipNumber }
import ../testing/reading { four_figures, text_of }
import ../testing/steps {
  download_statement, give, give_wind, give_wind_and_break, open_whole_shift, open_with_reasons,
}

with test_tabs

test "ship 3's wind goes to the weather and its break to the terminal, and the cards stay" {
  tab = open_tab("/?ship=3")
  cards = text_of(tab, ".cause")
  expect text_of(tab, ".answers dt") == "Terminal | Ship | Weather | Not settled"
  expect four_figures(tab) == "+16m 08s | +11m 13s | +0s | +46m 27s"
  give_wind(tab)
  expect four_figures(tab) == "+16m 08s | +11m 13s | +44m 44s | +1m 43s"
  give(tab, "00:29:08", "Meal break")
  expect four_figures(tab) == "+17m 06s | +11m 13s | +44m 44s | +45s"
  expect text_of(tab, ".cause") == cards
}

test "a link gives the same figures, less any reason that's unknown" {
  tab = open_tab("/?ship=3")
  give_wind_and_break(tab)
  expect four_figures(open_tab(tab.address())) == "+17m 06s | +11m 13s | +44m 44s | +45s"
  tab.visit(tab.address().replace("meal_break", "tea"))
  expect four_figures(tab) == "+16m 08s | +11m 13s | +44m 44s | +1m 43s"
}

test "if nothing uses the break's allowance, the terminal keeps it" {
  tab = open_tab("/?ship=3")
  give_wind(tab)
  give(tab, "00:29:08", "High wind")
  expect four_figures(tab) == "−3m 52s | +11m 13s | +1h 05m 42s | +45s"
}

test "a stop for ship's gear goes to the ship, on both sides of its grip" {
  tab = open_tab("/?ship=2")
  expect four_figures(tab) == "+7m 11s | +57m 06s | +0s | +7m 10s"
  give(tab, "23:30:37", "Ship's gear")
  give(tab, "23:43:25", "Meal break")
  expect four_figures(tab) == "+9m 18s | +1h 00m 04s | +0s | +2m 05s"
}

test "moves from truck to truck are the terminal's, as are crane faults and late trucks" {
  (began, reason, figures) = each(
    ("02:55:32", "Crane fault", "+59m 32s | +11m 37s | +0s | +3m 56s"),
    ("00:35:49", "Late truck", "+1h 02m 31s | +11m 37s | +0s | +57s"),
  )
  tab = open_tab("/")
  expect four_figures(tab) == "+59m 32s | +11m 37s | +0s | +3m 56s"
  give(tab, began, reason)
  expect four_figures(tab) == figures
}

test "a long gap parts ship 4's break in two, and its allowance covers the meal first" {
  tab = open_tab("/?ship=4")
  rows = text_of(tab, ".stops tbody tr")
  expect rows.contains("01:04:55 3m 42s ") and rows.contains("01:09:38 17m 56s ")
  expect four_figures(tab) == "+35m 39s | +13m 30s | +0s | +4m 00s"
  give(tab, "01:09:38", "Meal break")
  expect four_figures(tab) == "+35m 39s | +13m 30s | +0s | +4m 00s"
  give(tab, "01:04:55", "Meal break")
  expect four_figures(tab) == "+37m 17s | +13m 30s | +0s | +2m 22s"
}

test "on any ship, with any reasons, the cards and the four figures are the plain model's" (
  number: ShipNumber,
  seed: u32,
) {
  set_time_limit(3m)
  call = voyage.invent(number)
  reasons = reasons_from(seed, true_stops(call).size)
  tab = open_with_reasons(number, reasons)
  figures = true_answers(call, reasons)
  expect tab.texts(css(".answers dd")) == figures.map(words.signed_duration)

  late = truth.seconds_stopped(call, reasons, [:late_truck]).size
  other = truth.seconds_stopped(call, reasons, causes.Reason.all).size - late
  expect text_of(tab, "[data-tone=trucks] strong")
    == words.signed_duration(late - 6 * call.boxes_booked)
  expect text_of(tab, "[data-tone=stoppages] strong") == words.signed_duration(other - 1200)

  tab.click("Whole minutes")
  expect tab.texts(css(".answers dd")) == truth.true_minutes(figures).map(words.signed_minutes)
}

test "the four figures are on the first screen and clear of each other, even on a small phone" {
  tab = open_tab("/?ship=2")
  for (width, height) in [(320, 568), (390, 740), (700, 400), (1280, 720)] {
    tab.resize(width, height)
    boxes = tab.bounding_boxes(css(".answers dt, .answers dd"))
    for index, box in boxes {
      expect box.x + box.width <= F64(width) and box.y + box.height <= F64(height)
      expect not boxes[..index].any(other => other.overlaps(box))
    }
  }
}

test "a truck wait that's given Ship's gear goes to the ship, and leaves the net time" {
  tab = open_whole_shift(1)
  expect text_of(tab, ".rates dd") == "27.2 | 28.1"
  give(tab, "02:55:32", "Ship's gear")
  expect four_figures(tab) == "+56m 23s | +14m 46s | +0s | +3m 56s"
  expect text_of(tab, ".rates dd") == "27.2 | 28.3"
  expect download_statement(tab).has("02:55:32,189,Ship's gear,Ship")
}

test "a long gap parts ship 27's wait for the wind in two, and each part needs its own reason" {
  tab = open_tab("/?ship=27")
  give(tab, "03:14:58", "High wind")
  expect tab.value("Reason for 03:27:11") == "none_given"
  expect four_figures(tab) == "+25m 58s | +14m 58s | +11m 10s | +36m 09s"
  give(tab, "03:27:11", "High wind")
  expect four_figures(tab) == "+25m 58s | +14m 58s | +14m 08s | +33m 11s"
}
