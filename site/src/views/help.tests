import test_tabs { css, open_tab, role }
import ../testing/reading { text_of }

with test_tabs

test "the help opens by its button or its key, and gives the plan's figures" {
  tab = open_tab("/")
  tab.click("How it works")
  expect tab.has_text(role(:dialog), "93 seconds of travel and 6 of waiting")
  tab.click("Close")
  expect not tab.is_visible(role(:dialog))
  tab.press("?")
  expect tab.is_visible(role(:dialog))
}

test "the help gives the rules for the cards and the moves an hour" {
  tab = open_tab("/")
  tab.press("?")
  expect tab.has_text(role(:dialog), "A swing's travel goes on the card of the next move")
  expect tab.has_text(role(:dialog), "If the hook stops behind the lanes on its way to a reshuffle")
  expect tab.has_text(role(:dialog), "Not known has that of the others")
  expect tab.has_text(role(:dialog), "less the seconds that are on the Not known card")
}

test "the help gives each reason's card and who answers, and the other rules, and fits a phone" {
  tab = open_tab("/")
  tab.resize(320, 568)
  tab.click("How it works")
  expect tab.texts(css(".help tbody tr")) == [
    "Late truck Truck waits Terminal",
    "Crane fault Stoppages Terminal",
    "Meal break Stoppages Terminal",
    "Ship's gear Stoppages Ship",
    "High wind Stoppages Weather",
    "None given Stoppages Not settled",
  ]
  expect tab.has_text(css(".help"), "a gap of up to 12 seconds doesn't part it")
  expect tab.has_text(css(".help"), "The break's 20 minutes cover Meal break stops first.")
  expect tab.has_text(css(".help"), "Net also leaves out the Ship's seconds")
  expect not tab.overflows_horizontally(css(".help"))
    and not tab.overflows_horizontally(css(".reasons"))
}

test "the help says how the times are rounded" {
  tab = open_tab("/")
  tab.click("How it works")
  expect tab.has_text(css(".help"), "goes to the nearest minute, and half a minute goes up")
  expect tab.has_text(css(".help"), "The cards still add up to the delay, and so do the figures.")
  expect tab.has_text(css(".help"), "in both seconds and minutes, ticked or not")
}

test "the help lists both keys for each cursor" {
  tab = open_tab("/")
  tab.press("?")
  keys = text_of(tab, ".help dl")
  expect keys.contains("First cursor to its start I First cursor to its start [")
  expect keys.contains("Last cursor to its end O Last cursor to its end ]")
}
