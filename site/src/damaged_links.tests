// Addresses whose ship can't be read.
import test_tabs { css, open_tab, role }
import ./reading { four_figures, give, text_of }

with test_tabs

test "a link that ended a sentence shows ship 1, and says so until the ship changes" {
  tab = open_tab("/?ship=3.")
  expect tab.has_text(css(".verdict h2"), "Atlas Cedar")
  expect tab.texts(role(:alert)) == [
    "The address asks for ship “3.”, which isn't a number from 1 to 999999. "
      + "This is ship 1, with none of the address's reasons.",
  ]
  tab.click("Next ship")
  expect not tab.is_visible(role(:alert))
  tab.click("Previous ship")
  expect tab.address() == "/?ship=1" and not tab.is_visible(role(:alert))
}

test "the reasons of a ship that can't be read aren't ship 1's, and giving one ends the notice" {
  tab = open_tab("/?ship=0&reasons=003549-meal_break")
  expect tab.has_text(role(:alert), "“0”")
  expect tab.value("Reason for 00:35:49") == "none_given"
  expect four_figures(tab) == "+59m 32s | +11m 37s | +0s | +3m 56s"
  give(tab, "02:55:32", "Crane fault")
  expect tab.address() == "/?ship=1&reasons=025532-crane_fault" and not tab.is_visible(role(:alert))
}

test "an address with no ship, or with the last one, has no notice" {
  expect not open_tab(each("/", "/?ship=999999")).is_visible(role(:alert))
}

test "an address with reasons and no ship gives them to ship 1" {
  tab = open_tab("/?reasons=003549-meal_break")
  expect tab.value("Reason for 00:35:49") == "meal_break" and not tab.is_visible(role(:alert))
}
