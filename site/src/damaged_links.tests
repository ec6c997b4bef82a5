// Addresses whose ship can't be read.
import test_tabs { css, open_tab, role }
import ./testing/reading { four_figures, text_of }
import ./testing/steps { give }

with test_tabs

test "a link that ended a sentence shows ship 1, and says so until the ship changes" {
  tab = open_tab("/?ship=3.")
  expect tab.has_text(css(".verdict h2"), "Atlas Cedar")
  expect tab.texts(role(:alert)) == [
    "The address asks for ship “3.”, which isn't a number from 1 to 999999. "
      + "This is ship 1, with none of the address's reasons.",
  ]
  tab.click("Next ship")
  expect not tab.is_visible(role(:alert))
  tab.click("Previous ship")
  expect tab.address() == "/?ship=1" and not tab.is_visible(role(:alert))
}

test "the reasons of a ship that can't be read aren't ship 1's, and giving one ends the notice" {
  tab = open_tab("/?ship=0&reasons=003549-meal_break")
  expect tab.has_text(role(:alert), "“0”")
  expect tab.value("Reason for 00:35:49") == "none_given"
  expect four_figures(tab) == "+59m 32s | +11m 37s | +0s | +3m 56s"
  give(tab, "02:55:32", "Crane fault")
  expect tab.address() == "/?ship=1&reasons=025532-crane_fault" and not tab.is_visible(role(:alert))
}

test "an address with no ship, or with the last one, has no notice" {
  expect not open_tab(each("/", "/?ship=999999")).is_visible(role(:alert))
}

test "an address with reasons and no ship gives them to ship 1" {
  tab = open_tab("/?reasons=003549-meal_break")
  expect tab.value("Reason for 00:35:49") == "meal_break" and not tab.is_visible(role(:alert))
}

// The reason fits a stop of ship 1, and none of ship 3.
test "however a link's ship is damaged, the page quotes it and applies no reason" {
  (written, said) = each(
    ("", ""),
    ("0", "0"),
    ("-3", "-3"),
    ("1000000", "1000000"),
    ("9".repeat(40), "9".repeat(30)),
    ("1.", "1."),
    ("1,000", "1,000"),
    ("3.0", "3.0"),
    ("3e0", "3e0"),
    ("0x3", "0x3"),
    ("(3)", "(3)"),
    ("3%20", "3 "),
    ("3%", "3%"),
    ("3%E2%80", "3"),
    ("%D9%A3", "٣"),
    ("%3Cb%3E3", "<b>3"),
    ("3%26reasons%3D", "3&reasons="),
    ("3?ship=3", "3?ship=3"),
  )
  tab = open_tab("/?ship={written}&reasons=003549-high_wind.b")
  expect tab.count(role(:alert)) == 1 and tab.has_text(role(:alert), "ship “{said}")
  expect text_of(tab, ".masthead p").ends_with(" ship 1.")
  expect four_figures(tab) == "+59m 32s | +11m 37s | +0s | +3m 56s"
}

test "the notice is next to the headline, and on the first screen of a small phone" {
  tab = open_tab("/?ship={"W".repeat(200)}")
  for (width, height) in [(320, 568), (1280, 720)] {
    tab.resize(width, height)
    (notice, headline) = (tab.bounding_box(role(:alert)), tab.bounding_box(css(".verdict h2")))
    expect 0.0 <= headline.y - (notice.y + notice.height) < 40.0 and headline.y < F64(height)
    expect not tab.overflows_horizontally(css("html"))
  }
}

test "a ship's number may begin with a zero, which the address drops when a reason is given" {
  tab = open_tab("/?ship=03&reasons=021009-high_wind")
  expect text_of(tab, ".masthead p").ends_with(" ship 3.") and not tab.is_visible(role(:alert))
  expect four_figures(tab) == "+16m 08s | +11m 13s | +14m 57s | +31m 30s"
  give(tab, "00:29:08", "Meal break")
  expect tab.address() == "/?ship=3&reasons=002908-meal_break.021009-high_wind"
}

test "the last ship has a previous one, and no next" {
  tab = open_tab("/?ship=999999")
  expect text_of(tab, ".verdict h2") == "Souss Saffron left 1h 14m 41s late"
  expect four_figures(tab) == "+23m 31s | +6m 19s | +0s | +44m 51s"
  expect tab.texts(css(".masthead a")) == ["Previous ship"]
}
