// The headline, the cards and the four figures, to the second. whole_minutes.tests has them
// rounded.
import test_tabs { BrowserTab, css, open_tab, role, wait }
import ../invent/truth {
  is_booked, reasons_from, true_answers, true_causes, true_stops, was_heard_whole,
}
import ../invent/voyage { ShipNumber }
import ../testing/reading { attribute_of, four_figures, seconds_in, text_of }
import ../testing/steps {
  download_statement, give, give_wind, give_wind_and_break, open_whole_shift, open_with_reasons,
}

with test_tabs

// The headline and the cards.

// The plan for 178 boxes is 178 × 99 + 1,200 = 18,822 seconds, and this log has 23,327. So the ship
// is 4,505 seconds late, which is 3,559 + 992 + 179 + 57 − 282.
test "the first screen says how late the ship was, and why" {
  tab = open_tab("/")
  expect tab.texts(css(".verdict h2")) == ["Atlas Cedar left 1h 15m 05s late"]
  expect tab.texts(css(".verdict p")) == ["178 boxes from 22:00, due at 03:13:42, done at 04:28:47"]
  expect tab.texts(css(".cause")) == [
    "Truck waits +59m 19s",
    "Reshuffles +16m 32s",
    "Stoppages +2m 59s",
    "Not known +57s",
    "Crane travel −4m 42s",
  ]
}

test "the boxes that were moved in the gaps take their allowance to Not known" {
  (number, late, cards) = each(
    (
      2,
      "1h 11m 27s late",
      [
        "Reshuffles +57m 06s",
        "Truck waits +8m 42s",
        "Stoppages +5m 05s",
        "Not known +2m 05s",
        "Crane travel −1m 31s",
      ],
    ),
    (
      215,
      "1h 41m 08s late",
      [
        "Reshuffles +1h 00m 08s",
        "Crane travel +24m 21s",
        "Stoppages +7m 53s",
        "Not known +5m 21s",
        "Truck waits +3m 25s",
      ],
    ),
  )
  tab = open_tab("/?ship={number}")
  expect text_of(tab, ".verdict h2 em") == late
  expect tab.texts(css(".cause")).join(", ") == cards.join(", ")
}

test "a truck wait that's a crane fault changes cards, and can be changed back" {
  tab = open_whole_shift(1)
  cards = text_of(tab, ".cause")
  give(tab, "02:55:32", "Crane fault")
  expect tab.texts(css(".cause"))[..3]
    == ["Truck waits +56m 10s", "Reshuffles +16m 32s", "Stoppages +6m 08s"]
  expect text_of(tab, ".shares [data-tone=waiting_for_truck]") == "Waiting for a truck 1h 17m 07s"
  give(tab, "02:55:32", "Late truck")
  expect text_of(tab, ".cause") == cards and tab.address() == "/?ship=1"
}

// The break is in Swing 95.
test "with the break as a late truck, the cards' order, tips and clicks follow" {
  tab = open_tab("/")
  give(tab, "00:35:49", "Late truck")
  expect tab.texts(css(".cause")) == [
    "Truck waits +1h 22m 18s",
    "Reshuffles +16m 32s",
    "Not known +57s",
    "Crane travel −4m 42s",
    "Stoppages −20m 00s",
  ]
  expect attribute_of(tab, ".cause[data-tone=trucks]", "data-tip")
    .contains("That took 1h 40m 06s, against 17m 48s planned.")
  expect attribute_of(tab, ".cause[data-tone=stoppages]", "data-tip")
    .contains("That took 0s, against 20m 00s planned.")
  tab.click(css(".cause[data-tone=stoppages]"))
  expect text_of(tab, ".closeup h2") != "Swing 95"
  tab.click(css(".cause[data-tone=trucks]"))
  expect text_of(tab, ".closeup h2") == "Swing 95"
}

test "on any ship, the cards are what the crane really did, against the plan" (number: ShipNumber) {
  set_time_limit(3m)
  voyage = voyage.invent(number)
  seconds = true_causes(voyage)
  heard = voyage.lifts.count(lift => is_booked(lift) and was_heard_whole(voyage, lift))
  plan: List<(Cause, Text, Int)> = [
    (:trucks, "Truck waits", 6 * voyage.boxes_booked),
    (:reshuffles, "Reshuffles", 0),
    (:stoppages, "Stoppages", 1200),
    (:travel, "Crane travel", 93 * heard),
    (:unknown, "Not known", 93 * (voyage.boxes_booked - heard)),
  ]
  cards = plan
    .map(((cause, name, planned)) => (seconds.count(it => it == cause) - planned, name))
    .sorted_by(card => -card.0)
  tab = open_tab("/?ship={number}")
  expect tab.texts(css(".cause"))
    == cards.map(((over, name)) => "{name} {words.signed_duration(over)}")

  tab.click("Whole minutes")
  expect tab.texts(css(".cause strong"))
    == truth.true_minutes(cards.map(card => card.0)).map(words.signed_minutes)
}

// A card's tip, and where a click on it leads.

test "a cause's tip gives its whole time and its allowance, which is 178 × 6 seconds for trucks" {
  tab = open_tab("/")
  tab.hover(css(".cause[data-tone=trucks]"))
  wait(1s)
  expect tab.has_text(role(:tooltip), "That took 1h 17m 07s, against 17m 48s planned.")
  expect tab.has_text(role(:tooltip), "Click for the half hour with the most of it.")
}

test "the tip of Not known counts the 7 of 178 boxes that had no complete load or unload" {
  tab = open_tab("/")
  tab.hover(css(".cause[data-tone=unknown]"))
  wait(1s)
  expect tab.has_text(role(:tooltip), "That took 11m 48s, against 10m 51s planned for the 7 boxes ")
}

test "the tip of Crane travel counts the other 171" {
  tab = open_tab("/")
  expect attribute_of(tab, ".cause[data-tone=travel]", "data-tip")
    .contains("against 4h 25m 03s planned for the 171 boxes booked with a complete load or unload")
}

test "a card puts the cursors round the half hour with the most of its own seconds" {
  cause = each(Cause.reshuffles, Cause.travel, Cause.unknown)
  tab = open_tab("/?ship=2")
  tab.click(css(".cause[data-tone={cause.name}]"))
  from = tab.value("First cursor").to_int() else panic("the cursor has no second")
  expect tab.value("Last cursor") == "{from + 1800}"

  // This is how many of the cause's seconds come before each second.
  var before: List<Int> = [0]
  for second, it in true_causes(voyage.invent(2)) { before.push(before[second] + Int(it == cause)) }
  for start in 0..before.size - 1800 {
    expect before[start + 1800] - before[start] <= before[from + 1800] - before[from]
  }
}

test "choosing a cause puts the cursors round its worst half hour" {
  tab = open_tab("/?ship=3")
  tab.click(css(".cause[data-tone=trucks]"))
  expect seconds_in(text_of(tab, ".shares [data-tone=standing_still] > :last-child")) < 600
  tab.click(css(".cause[data-tone=stoppages]"))
  wait(1s)
  expect text_of(tab, ".shares li:not(.nothing)")
    == "Loading 1m 35s | Swinging empty 1m 47s | Standing still 26m 38s"
  expect text_of(tab, ".move-totals dd") == "30m 00s | 2 | 4.0"
  expect tab.texts(css(".cursor")).size == 2
}

// The four figures.

test "ship 3's wind goes to the weather and its break to the terminal, and the cards stay" {
  tab = open_tab("/?ship=3")
  cards = text_of(tab, ".cause")
  expect text_of(tab, ".answers dt") == "Terminal | Ship | Weather | Not settled"
  expect four_figures(tab) == "+16m 08s | +11m 13s | +0s | +46m 27s"
  give_wind(tab)
  expect four_figures(tab) == "+16m 08s | +11m 13s | +44m 44s | +1m 43s"
  give(tab, "00:29:08", "Meal break")
  expect four_figures(tab) == "+17m 06s | +11m 13s | +44m 44s | +45s"
  expect text_of(tab, ".cause") == cards
}

test "a link gives the same figures, less any reason that's unknown" {
  tab = open_tab("/?ship=3")
  give_wind_and_break(tab)
  expect four_figures(open_tab(tab.address())) == "+17m 06s | +11m 13s | +44m 44s | +45s"
  tab.visit(tab.address().replace("meal_break", "tea"))
  expect four_figures(tab) == "+16m 08s | +11m 13s | +44m 44s | +1m 43s"
}

test "if nothing uses the break's allowance, the terminal keeps it" {
  tab = open_tab("/?ship=3")
  give_wind(tab)
  give(tab, "00:29:08", "High wind")
  expect four_figures(tab) == "−3m 52s | +11m 13s | +1h 05m 42s | +45s"
}

test "a stop for ship's gear goes to the ship, on both sides of its grip" {
  tab = open_tab("/?ship=2")
  expect four_figures(tab) == "+7m 11s | +57m 06s | +0s | +7m 10s"
  give(tab, "23:30:37", "Ship's gear")
  give(tab, "23:43:25", "Meal break")
  expect four_figures(tab) == "+9m 18s | +1h 00m 04s | +0s | +2m 05s"
}

test "moves from truck to truck are the terminal's, as are crane faults and late trucks" {
  (began, reason, figures) = each(
    ("02:55:32", "Crane fault", "+59m 32s | +11m 37s | +0s | +3m 56s"),
    ("00:35:49", "Late truck", "+1h 02m 31s | +11m 37s | +0s | +57s"),
  )
  tab = open_tab("/")
  expect four_figures(tab) == "+59m 32s | +11m 37s | +0s | +3m 56s"
  give(tab, began, reason)
  expect four_figures(tab) == figures
}

test "a long gap parts ship 4's break in two, and its allowance covers the meal first" {
  tab = open_tab("/?ship=4")
  rows = text_of(tab, ".stops tbody tr")
  expect rows.contains("01:04:55 3m 42s ") and rows.contains("01:09:38 17m 56s ")
  expect four_figures(tab) == "+35m 39s | +13m 30s | +0s | +4m 00s"
  give(tab, "01:09:38", "Meal break")
  expect four_figures(tab) == "+35m 39s | +13m 30s | +0s | +4m 00s"
  give(tab, "01:04:55", "Meal break")
  expect four_figures(tab) == "+37m 17s | +13m 30s | +0s | +2m 22s"
}

test "a truck wait that's given Ship's gear goes to the ship, and leaves the net time" {
  tab = open_whole_shift(1)
  expect text_of(tab, ".rates dd") == "27.2 | 28.1"
  give(tab, "02:55:32", "Ship's gear")
  expect four_figures(tab) == "+56m 23s | +14m 46s | +0s | +3m 56s"
  expect text_of(tab, ".rates dd") == "27.2 | 28.3"
  expect download_statement(tab).has("02:55:32,189,Ship's gear,Ship")
}

test "a long gap parts ship 27's wait for the wind in two, and each part needs its own reason" {
  tab = open_tab("/?ship=27")
  give(tab, "03:14:58", "High wind")
  expect tab.value("Reason for 03:27:11") == "none_given"
  expect four_figures(tab) == "+25m 58s | +14m 58s | +11m 10s | +36m 09s"
  give(tab, "03:27:11", "High wind")
  expect four_figures(tab) == "+25m 58s | +14m 58s | +14m 08s | +33m 11s"
}

test "on any ship, with any reasons, the cards and the four figures are the plain model's" (
  number: ShipNumber,
  seed: u32,
) {
  set_time_limit(3m)
  voyage = voyage.invent(number)
  reasons = reasons_from(seed, true_stops(voyage).size)
  tab = open_with_reasons(number, reasons)
  figures = true_answers(voyage, reasons)
  expect tab.texts(css(".answers dd")) == figures.map(words.signed_duration)

  late = truth.seconds_stopped(voyage, reasons, [:late_truck]).size
  other = truth.seconds_stopped(voyage, reasons, causes.Reason.all).size - late
  expect text_of(tab, "[data-tone=trucks] strong")
    == words.signed_duration(late - 6 * voyage.boxes_booked)
  expect text_of(tab, "[data-tone=stoppages] strong") == words.signed_duration(other - 1200)

  tab.click("Whole minutes")
  expect tab.texts(css(".answers dd")) == truth.true_minutes(figures).map(words.signed_minutes)
}

test "the four figures are on the first screen and clear of each other, even on a small phone" {
  tab = open_tab("/?ship=2")
  for (width, height) in [(320, 568), (390, 740), (700, 400), (1280, 720)] {
    tab.resize(width, height)
    boxes = tab.bounding_boxes(css(".answers dt, .answers dd"))
    for index, box in boxes {
      expect box.x + box.width <= F64(width) and box.y + box.height <= F64(height)
      expect not boxes[..index].any(other => other.overlaps(box))
    }
  }
}

// Who answers for the crane's trip to a stop behind the lanes, and back.

fn reshuffles_and_travel(tab: BrowserTab) -> Text {
  text_of(tab, "[data-tone=reshuffles] strong") + " | " + text_of(tab, "[data-tone=travel] strong")
}

// Swing 72 has 112 seconds of travel, and leads to a reshuffle.
test "ship 2's trip to its break is the terminal's, whatever the stop's reason" {
  tab = open_whole_shift(2)
  expect four_figures(tab) == "+7m 11s | +57m 06s | +0s | +7m 10s"
  expect reshuffles_and_travel(tab) == "+57m 06s | −1m 31s"
  expect text_of(tab, ".verdict h2 em") == "1h 11m 27s late"
  expect text_of(tab, ".rates dd") == "22.7 | 29.8"

  give(tab, "23:43:25", "Meal break")
  expect four_figures(tab) == "+9m 18s | +57m 06s | +0s | +5m 03s"
  expect download_statement(tab)[6..10]
    == ["Terminal,558,9", "Ship,3426,57", "Weather,0,0", "Not settled,303,5"]
}

// Swing 71 has 70 seconds of travel, and Swing 72 has 12.
test "a gap parts ship 17's way back from its break, and both swings are crane travel" {
  tab = open_tab("/?ship=17")
  expect text_of(tab, "[data-tone=travel] strong") == "−9m 29s"
  expect four_figures(tab) == "+21s | +52m 16s | +0s | +7m 46s"
}

test "ship 24's trip to its break is crane travel, though it leads to a move from truck to truck" {
  tab = open_tab("/?ship=24")
  expect reshuffles_and_travel(tab) == "+8m 42s | +53s"
  expect four_figures(tab) == "+33m 19s | +5m 43s | +0s | +45m 35s"
}

// The test of the cards on any ship found this one, which was mostly short of trucks.
test "ship 400's trip to its break is crane travel too" {
  expect reshuffles_and_travel(open_tab("/?ship=400")) == "+19m 22s | −8m 03s"
}

test "ship 65's trip to its break is still not known, since it leads to an incomplete move" {
  tab = open_tab("/?ship=65")
  expect text_of(tab, "[data-tone=unknown] strong") == "+5m 14s"
  expect four_figures(tab) == "+11m 14s | +59m 25s | +0s | +5m 16s"
  tab.click("23:43:39")
  for key in ["i", "o"] { tab.press(key) }
  expect text_of(tab, ".closeup h2, .totals header p") == "Swing 74 | 23:42:45 to 00:04:34"
  expect text_of(tab, ".footnote").contains("The moves an hour leave out 1m 47s ")
  expect text_of(tab, ".rates dd") == "0.0 | 0.0"

  give(tab, "23:43:39", "Meal break")
  expect text_of(tab, ".rates dd") == "0.0 | –"
  expect four_figures(tab) == "+11m 16s | +59m 25s | +0s | +5m 14s"
}
