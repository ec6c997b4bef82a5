import test_tabs { css, open_tab, wait }
import ../invent/crane { Lift }
import ../invent/voyage { Voyage }
import ../reading { extent_in, is_near, open_with_whole_shift_between_cursors, seconds_in, text_of }

with test_tabs

// 395 + 295 + 1,110 seconds make the half hour, and the eight loads take 395 / 8 seconds each.
test "the page opens on the half hour that lost the most to the main cause" {
  tab = open_tab("/")
  expect text_of(tab, ".totals header p") == "02:00:28 to 02:30:28"
  expect text_of(tab, ".figures dd") == "30m 00s | 8 | 16.0"
  expect text_of(tab, ".shares li:not(.nothing)")
    == "Loading 6m 35s | Swinging empty 4m 55s | Waiting for a truck 18m 30s"
  expect text_of(tab, ".averages tbody tr:first-child") == "Load 8 49s 0s"
  expect text_of(tab, ".averages tbody tr:nth-child(6)") == "Empty swing 7 2m 34s 1m 57s"
  expect tab.has_text(css(".footnote"), "The cursors cut 2 swings")
}

// These work a row out from what the made-up crane really did, and not from the cut signals.
fn was_heard_whole(call: Voyage, lift: Lift) -> Bool {
  call.log[lift.span.from - 1..lift.span.to + 1].all(entry => entry is not none)
}

fn expected_row(label: Str, lifts: [Lift]) -> Text {
  mean = F64(lifts.sum(lift => lift.span.to - lift.span.from)) / F64(lifts.size)
  "{label} {lifts.size} {words.duration(mean.round().to_int_clamped(0, 9999))} "
}

test "the whole shift's counts and averages are those of the lifts that were heard whole" {
  number = each(1, 2, 3)
  tab = open_with_whole_shift_between_cursors("/?ship={number}")
  call = voyage.invent(number)
  heard = call.lifts.filter(lift => was_heard_whole(call, lift))
  loads = heard.filter(lift => (lift.job.from, lift.job.to) is (:lane(_), :slot(_, _)))
  unloads = heard.filter(lift => (lift.job.from, lift.job.to) is (:slot(_, _), :lane(_)))
  reshuffles = heard.filter(lift => (lift.job.from, lift.job.to) is (:slot(_, _), :slot(_, _)))

  rows = tab.texts(css(".averages tbody tr"))
  expect rows[0].starts_with(expected_row("Load", loads))
  expect rows[1].starts_with(expected_row("Unload", unloads))
  expect rows[2].starts_with(expected_row("Reshuffle", reshuffles))
  expect rows[4].ends_with(" – –") and not rows[4].starts_with("Incomplete move 0")
  expect tab.texts(css(".figures dd"))[1] == "{heard.size}"

  times = tab.texts(css(".shares li > :last-child")).map(seconds_in)
  expect times.sum() == call.log.size
  expect times.last() == call.log.count(entry => entry is none)
  expect not tab.has_text(css(".footnote"), "cut")
}

test "choosing a cause puts the cursors round its worst half hour" {
  tab = open_tab("/?ship=3")
  tab.click(css(".cause[data-tone=trucks]"))
  expect seconds_in(text_of(tab, ".shares [data-tone=standing_still] > :last-child")) < 600
  tab.click(css(".cause[data-tone=stoppages]"))
  wait(1s)
  expect text_of(tab, ".shares li:not(.nothing)")
    == "Loading 1m 35s | Swinging empty 1m 47s | Standing still 26m 38s"
  expect text_of(tab, ".figures dd") == "30m 00s | 2 | 4.0"
  expect tab.texts(css(".cursor")).size == 2
}

test "the next ship starts with cursors of its own, though its shift is shorter" {
  tab = open_with_whole_shift_between_cursors("/")
  tab.click("Next ship")
  expect tab.texts(css(".figures dd"))[0] == "30m 00s"
}

test "an activity's bar is its share of the time between the cursors" {
  tab = open_tab("/")
  row = ".shares [data-tone=waiting_for_truck]"
  expect is_near(extent_in(tab, row, css("{row} .bar")).1, 1110.0 / 1800.0)
}
