import test_tabs { BrowserTab, css, open_blank_tab, open_tab, wait }
import ../invent/voyage
import ../testing/reading { attribute_of, number_in, text_of }

with test_tabs

// Move 127 is a load of 52 seconds from 02:19:23, which is second 15,563 of the shift.
fn open_move_127() -> BrowserTab {
  tab = open_tab("/")
  tab.click("Later")
  tab
}

test "a move plays once when it's chosen, and can be paused and played again" {
  tab = open_move_127()
  expect text_of(tab, ".now > *") == "02:19:23 | Loading"
  wait(2s)
  tab.click("Pause")
  wait(1s)
  expect text_of(tab, ".now time") == "02:19:46"
  tab.click("Play")
  wait(3s)
  expect text_of(tab, ".now > *") == "02:20:15 | End"
  tab.click("Play")
  expect text_of(tab, ".now time") == "02:19:23" and tab.is_visible("Pause")
}

test "a wait of three minutes plays in two seconds" {
  tab = open_tab("/")
  wait(3s)
  expect text_of(tab, ".now span") == "Waiting for a truck" and tab.count(css(".truck")) == 0
  wait(3s)
  expect text_of(tab, ".now span") == "End" and tab.count(css(".truck")) == 1
}

test "the slider shows the box on the hook where the log has it, and then in the ship" {
  tab = open_move_127()
  tab.type("Moment", "25")
  wait(1s)
  hook = voyage.invent(1).log[15563 + 25] else panic("that second was lost")
  expect attribute_of(tab, ".hook", "transform") == "translate({hook.trolley} 0)"
  expect attribute_of(tab, ".carried", "transform") == "translate(0 {-hook.hoist})"
  stowed = tab.count(css(".stowed"))
  tab.type("Moment", "52")
  expect tab.count(css(".carried")) == 0 and tab.count(css(".stowed")) == stowed + 1
}

test "choosing another leg during a replay plays that one from its start" {
  tab = open_move_127()
  wait(2s)
  tab.click("Earlier")
  tab.click("Earlier")
  tab.click("Later")
  expect text_of(tab, ".now time") == "02:15:45"
  wait(1s)
  expect text_of(tab, ".strip h2") == "02:14:18 to 02:20:50"
}

test "clicking the leg that's already chosen plays it again" {
  tab = open_tab("/")
  wait(7s)
  expect text_of(tab, ".now span") == "End"
  tab.click(css(".leg.chosen"))
  expect text_of(tab, ".now time") == "02:15:45" and tab.is_visible("Pause")
}

test "a row or a card plays its leg from the start, whichever leg was chosen before" {
  tab = open_tab("/")
  if each(false, true) { tab.click("Later") }
  tab.type("Moment", "20")
  if each(false, true) {
    tab.click("Swing 126")
  } else {
    tab.click(css(".cause[data-tone=trucks]"))
  }

  expect text_of(tab, ".now time") == "02:15:45" and tab.is_visible("Pause")
}

test "nothing moves by itself for someone who has asked for less motion" {
  tab = open_blank_tab()
  tab.set_reduced_motion(true)
  tab.visit("/")
  tab.click("Later")
  expect text_of(tab, ".strip h2") == "02:18:17 to 02:21:21"
  wait(1s)
  expect text_of(tab, ".now time") == "02:19:49" and tab.is_visible("Play")
}

test "a truck brings the box, and is empty once the hook has it" {
  tab = open_tab("/")
  tab.type("Moment", "217")
  expect attribute_of(tab, ".truck", "transform") == "translate(-1900 0)"
  expect tab.count(css(".truck .container")) == 1 and tab.count(css(".carried")) == 0
  tab.type("Moment", "218")
  expect tab.count(css(".truck .container")) == 0 and tab.count(css(".carried")) == 1
}

// The swing begins at second 15,345, and its wait at 15,376.
test "the activity that's named changes on the very second" {
  tab = open_tab("/")
  tab.type("Moment", "30")
  expect text_of(tab, ".now > *") == "02:16:15 | Swinging empty"
  tab.type("Moment", "31")
  expect text_of(tab, ".now > *") == "02:16:16 | Waiting for a truck"
}

test "between two readings, the hook is drawn between their places" {
  tab = open_move_127()
  wait(2s)
  tab.click("Pause")
  log = voyage.invent(1).log
  expect text_of(tab, ".now time") == "02:19:46"
  [some(before), some(after)] = log[15586..15588] else panic("those seconds were lost")
  drawn = number_in(attribute_of(tab, ".hook", "transform").replace("translate(", "").cut(' ').0)
  expect F64(before.trolley) < drawn < F64(after.trolley)
}

test "the replay's slider is wide enough to use, and the page fits, at any width" {
  set_time_limit(2m)
  tab = open_tab("/")
  for width in 320..=1400 by 40 {
    tab.resize(width, 700)
    expect tab.bounding_box("Moment").width >= 120.0
    expect not tab.overflows_horizontally(css("html"))
  }
}
