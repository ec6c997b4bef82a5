import test_tabs { BrowserTab, css, open_tab, wait }
import ../invent/crane { Lift }
import ../invent/truth { true_activities, true_causes, true_kind, was_heard_whole }
import ../invent/voyage { ShipNumber }
import ../rules/activities { Activity }
import ../testing/reading { extent_in, is_near, seconds_in, text_of }
import ../testing/steps { give, give_wind_and_break, open_whole_shift, open_with_reasons }

with test_tabs

// 395 + 295 + 1,110 seconds make the half hour, and the eight loads take 395 / 8 seconds each.
test "the page opens on the half hour with the most of the main cause" {
  tab = open_tab("/")
  expect text_of(tab, ".totals header p") == "02:00:28 to 02:30:28"
  expect text_of(tab, ".move-totals dd") == "30m 00s | 8 | 16.0"
  expect text_of(tab, ".shares li:not(.nothing)")
    == "Loading 6m 35s | Swinging empty 4m 55s | Waiting for a truck 18m 30s"
  expect text_of(tab, ".averages tbody tr:first-child") == "Load 8 49s 0s"
  expect text_of(tab, ".averages tbody tr:nth-child(6)") == "Empty swing 7 2m 34s 1m 57s"
  expect tab.has_text(css(".footnote"), "The cursors cut 2 swings")
}

// This works a row out from what the made-up crane really did, and not from the cut signals.
fn expected_row(label: Str, lifts: [Lift]) -> Text {
  mean = F64(lifts.sum(lift => lift.span.to - lift.span.from)) / F64(lifts.size)
  "{label} {lifts.size} {words.duration(mean.round().to_int_clamped(0, 9999))} "
}

test "the whole shift's counts and averages are those of the lifts that were heard whole" {
  number = each(1, 2, 3)
  tab = open_whole_shift(number)
  voyage = voyage.invent(number)
  heard = voyage.lifts.filter(lift => was_heard_whole(voyage, lift))
  loads = heard.filter(lift => (lift.job.from, lift.job.to) is (:lane(_), :slot(_, _)))
  unloads = heard.filter(lift => (lift.job.from, lift.job.to) is (:slot(_, _), :lane(_)))
  reshuffles = heard.filter(lift => (lift.job.from, lift.job.to) is (:slot(_, _), :slot(_, _)))

  rows = tab.texts(css(".averages tbody tr"))
  expect rows[0].starts_with(expected_row("Load", loads))
  expect rows[1].starts_with(expected_row("Unload", unloads))
  expect rows[2].starts_with(expected_row("Reshuffle", reshuffles))
  expect rows[4].ends_with(" – –") and not rows[4].starts_with("Incomplete move 0")
  expect tab.texts(css(".move-totals dd"))[1] == "{heard.size}"

  times = tab.texts(css(".shares li > :last-child")).map(seconds_in)
  expect times.sum() == voyage.log.size
  expect times.last() == voyage.log.count(entry => entry is none)
  expect not tab.has_text(css(".footnote"), "cut")
}

const activity_names: List<(Activity, Text)> = [
  (:loading, "Loading"),
  (:unloading, "Unloading"),
  (:reshuffling, "Reshuffling"),
  (:shifting_on_quay, "Truck to truck"),
  (:swinging_empty, "Swinging empty"),
  (:waiting_for_truck, "Waiting for a truck"),
  (:standing_still, "Standing still"),
  (:carrying_unclassified, "Incomplete move"),
  (:no_signal, "No signal"),
]

const move_names: List<(Kind, Text)> = [
  (:load, "Load"), (:unload, "Unload"), (:reshuffle, "Reshuffle"), (:quay_shift, "Truck to truck"),
]

fn expected_tally(label: Str, lifts: [Lift], seconds: [Activity]) -> Text {
  if lifts.is_empty() { return "{label} 0 – –" }
  waited =
    lifts.sum(lift => seconds[lift.span.from..lift.span.to].count(it => it == :waiting_for_truck))
  mean = F64(waited) / F64(lifts.size)
  expected_row(label, lifts) + words.duration(mean.round().to_int_clamped(0, 9999))
}

fn put_cursors(tab: BrowserTab, from: Int, to: Int) {
  tab.type("First cursor", "0")
  tab.type("Last cursor", "{to}")
  tab.type("First cursor", "{from}")
}

fn open_with_cursors(number: ShipNumber, from: Int, to: Int) -> BrowserTab {
  tab = open_tab("/?ship={number}")
  put_cursors(tab, from, to)
  tab
}

fn expected_rate(count: Int, seconds: Int) -> Text {
  if seconds == 0 { "–" } else { (F64(count * 3600) / F64(seconds)).to_fixed(1) }
}

// `seed` picks the stops' reasons, and only the net rate is expected to depend on them.
fn expect_true_totals(number: ShipNumber, start: Int, length: Int, seed: u32 = 0) {
  voyage = voyage.invent(number)
  reasons = truth.reasons_from(seed, truth.true_stops(voyage).size)
  seconds = true_activities(voyage)
  from = start % seconds.size
  to = min(from + 1 + length, seconds.size)
  heard = voyage.lifts.filter(
    lift => from <= lift.span.from and lift.span.to <= to and was_heard_whole(voyage, lift)
  )

  left_out = true_causes(voyage)[from..to].count(cause => cause == :unknown)
  known = to - from - left_out
  pace = expected_rate(heard.size, known)
  boxes = heard.count(truth.is_booked)
  excused = truth.seconds_restowing(voyage)
    + truth.seconds_stopped(voyage, reasons, [:ships_gear, :high_wind, :meal_break])
  net = expected_rate(boxes, known - excused.count(second => from <= second < to))

  tab = open_with_reasons(number, reasons)
  put_cursors(tab, from, to)
  expect tab.texts(css(".rates dd")) == [expected_rate(boxes, known), net]
  expect tab.texts(css(".move-totals dd")) == [words.duration(to - from), "{heard.size}", pace]
  expect if left_out > 0 {
    tab.has_text(css(".footnote"), "The moves an hour leave out {words.duration(left_out)} ")
  } else {
    not tab.has_text(css(".footnote"), "The moves an hour")
  }

  expect tab.texts(css(".shares li")) == activity_names.map(((activity, name)) => {
    "{name} {words.duration(seconds[from..to].count(it => it == activity))}"
  })

  expect tab.texts(css(".averages tbody tr"))[..4] == move_names.map(((kind, name)) => {
    expected_tally(name, heard.filter(lift => true_kind(lift) == kind), seconds)
  })

  // The list has as many rows as the averages count.
  counted = tab.texts(css(".averages tbody tr > :nth-child(2)"))
    .sum(it => it.to_int() else panic("{it} isn't a count"))
  expect text_of(tab, ".ledger header p").starts_with("{counted} of ")

  // Only a lost signal can make those counts wrong, and then the page says that they may be.
  expect tab.has_text(css(".footnote"), "can hide a move") == voyage.log[from..to].has(none)
}

test "wherever the cursors are, the totals are what the crane really did" (
  number: ShipNumber,
  start: u16,
  length: u16,
  seed: u32,
) {
  set_time_limit(3m)
  expect_true_totals(number, start, length, seed)
}

// Move 127 runs from second 15,563 to 15,615.
test "a move counts if the cursors are on its ends, and not if one is a second inside" {
  (from, to) = each((15563, 15615), (15564, 15615), (15563, 15614))
  expect_true_totals(1, from, to - from - 1)
}

test "with every activity between the cursors, each has its own name and each kind its own row" {
  expect_true_totals(1, 0, 23327)
  tab = open_whole_shift(1)
  expect text_of(tab, ".averages thead th") == "Kind | No. | Average | Avg. wait"
  expect tab.texts(css(".averages tbody tr"))[4..]
    == ["Incomplete move 6 – –", "Empty swing 185 1m 07s 20s", "Incomplete swing 5 – –"]
}

test "the footnote counts a single move that's cut" {
  tab = open_tab("/")
  tab.type("First cursor", "15563")
  tab.type("Last cursor", "15614")
  expect text_of(tab, ".footnote")
    == "Averages leave out what's incomplete. The cursors cut 1 move, counted only as time."
}

// The crane made 190 lifts, and one fell wholly inside a gap.
test "the totals say that moves may be missing from their count" {
  tab = open_whole_shift(1)
  expect voyage.invent(1).lifts.size == 190
  expect tab.texts(css(".move-totals dd"))[1] == "183"
  expect text_of(tab, ".averages tbody tr:nth-child(5)") == "Incomplete move 6 – –"
  expect tab.has_text(css(".footnote"), "A long gap can hide a move, or list one twice.")
}

test "the next ship starts with cursors of its own, though its shift is shorter" {
  tab = open_whole_shift(1)
  tab.click("Whole shift")
  wait(1s)
  tab.click("Next ship")
  expect tab.texts(css(".move-totals dd"))[0] == "30m 00s"
}

test "an activity's bar is its share of the time between the cursors" {
  tab = open_tab("/")
  row = ".shares [data-tone=waiting_for_truck]"
  expect is_near(extent_in(tab, row, css("{row} .bar")).1, 1110.0 / 1800.0)
}

test "the whole shift's moves an hour leave out the time that's not known, and say so" {
  tab = open_whole_shift(1)
  expect text_of(tab, ".move-totals dd") == "6h 28m 47s | 183 | 29.1"
  expect tab.has_text(css(".footnote"), "The moves an hour leave out 11m 48s ")
}

// Move 36 is incomplete, and takes 44 seconds from 22:48:29. The swing to it takes 30.
test "an incomplete move and the swing to it don't lower the moves an hour" {
  tab = open_with_cursors(1, 2797, 3033)
  expect text_of(tab, ".totals header p") == "22:46:37 to 22:50:33"
  expect text_of(tab, ".move-totals dd") == "3m 56s | 2 | 44.4"
  expect tab.has_text(css(".footnote"), "The moves an hour leave out 1m 14s ")
  expect text_of(tab, ".shares [data-tone=swinging_empty]") == "Swinging empty 1m 41s"
}

// The last cursor falls two seconds into the swing to Move 36.
test "a swing to an incomplete move is left out, even if that move is beyond the cursors" {
  expect_true_totals(1, 0, 2880)
}

test "with just an incomplete move between the cursors, there are totals but no pace" {
  tab = open_with_cursors(1, 2909, 2953)
  expect text_of(tab, ".totals header p") == "22:48:29 to 22:49:13"
  expect text_of(tab, ".move-totals dd") == "44s | 0 | –"
  expect text_of(tab, ".shares li:not(.nothing)") == "Incomplete move 37s | No signal 7s"
}

test "the bar for Standing still doesn't end in the middle of its time" {
  tab = open_tab("/?ship=3")
  row = ".shares [data-tone=standing_still]"
  expect text_of(tab, row) == "Standing still 26m 38s"
  expect not tab.bounding_box(css("{row} .bar"))
    .overlaps(tab.bounding_box(css("{row} > :last-child")))
}

// The whole shift has a bar for most activities, and one swing has a bar that fills its row.
test "no activity's bar touches any text, from a phone's width to a desk's" {
  (from, to) = each((0, 23327), (2879, 2909))
  tab = open_with_cursors(1, from, to)
  for width in [320, 390, 600, 800, 1080, 1600] {
    tab.resize(width, 800)
    texts = tab.bounding_boxes(css(".shares li > :not(.bar)"))
    for bar in tab.bounding_boxes(css(".shares li:not(.nothing) .bar")) {
      expect bar.height >= 3.0 and not texts.any(text => text.overlaps(bar))
    }
  }
}

test "wind and a break raise ship 3's net boxes an hour, but not its gross or its moves" {
  tab = open_whole_shift(3)
  expect text_of(tab, ".rates dt") == "Gross boxes an hour | Net boxes an hour"
  expect text_of(tab, ".rates dd") == "27.2 | 28.0"
  unchanged = ".verdict hgroup, .move-totals, .shares, .averages, .footnote, .ledger tbody"
  before = text_of(tab, unchanged)
  give_wind_and_break(tab)
  expect text_of(tab, ".rates dd") == "27.2 | 34.3"
  expect text_of(tab, unchanged) == before and tab.texts(css(".move-totals dd"))[2] == "28.5"

  put_cursors(tab, 15107, 16907)
  expect text_of(tab, ".totals header p, .rates dd") == "02:11:47 to 02:41:47 | 4.0 | 35.6"
  put_cursors(tab, 15107, 15707)
  expect text_of(tab, ".totals header p, .rates dd") == "02:11:47 to 02:21:47 | 0.0 | –"
}

test "ship 2's net boxes an hour leave out its reshuffles, and then its gear and its break" {
  tab = open_whole_shift(2)
  expect text_of(tab, ".rates dd") == "22.7 | 29.8"
  give(tab, "23:30:37", "Ship's gear")
  give(tab, "23:43:25", "Meal break")
  expect text_of(tab, ".rates dd") == "22.7 | 34.6"
}

// The big numbers wrap to two rows on a desk, and to three on a phone.
test "each lower row of big numbers has room under the labels above it" {
  tab = open_tab("/?ship=3")
  for width in [320, 390, 600, 1280] {
    tab.resize(width, 800)
    var gaps = List<F64>()
    numbers = tab.bounding_boxes(css(".headlines dd"))
    for label in tab.bounding_boxes(css(".headlines dt")) {
      below = numbers.filter(number => number.y > label.y)
      gaps.extend(below.map(number => number.y - label.y - label.height))
    }

    expect not gaps.is_empty() and gaps.all(gap => gap >= 12.0)
  }
}
