// Which ship the page shows and with which reasons, by its address, its buttons and the history.
import random
import test_tabs { BrowserTab, css, open_tab, role }
import ./testing/reading { four_figures, text_of }
import ./testing/steps { give, give_wind_and_break }

with test_tabs

// Choosing a ship.

test "other ships are late for other reasons, and Back returns to the last" {
  tab = open_tab("/")
  expect not tab.is_visible("Previous ship")
  tab.click("Next ship")
  expect tab.has_text(css(".verdict li:first-child"), "Reshuffles")
  tab.click("Next ship")
  expect tab.has_text(css(".verdict li:first-child"), "Stoppages")
  tab.click("Previous ship")
  expect tab.address() == "/?ship=2"
  tab.back()
  expect tab.has_text(css(".verdict h2"), "Sebou Heron")
}

test "the last ship has a previous one, and no next" {
  tab = open_tab("/?ship=999999")
  expect text_of(tab, ".verdict h2") == "Souss Saffron left 1h 14m 41s late"
  expect four_figures(tab) == "+23m 31s | +6m 19s | +0s | +44m 51s"
  expect tab.texts(css(".masthead a")) == ["Previous ship"]
}

test "an address with no ship, or with the last one, has no notice" {
  expect not open_tab(each("/", "/?ship=999999")).is_visible(role(:alert))
}

test "an address with reasons and no ship gives them to ship 1" {
  tab = open_tab("/?reasons=003549-meal_break")
  expect tab.value("Reason for 00:35:49") == "meal_break" and not tab.is_visible(role(:alert))
}

test "a ship's number may begin with a zero, which the address drops when a reason is given" {
  tab = open_tab("/?ship=03&reasons=021009-high_wind")
  expect text_of(tab, ".masthead p").ends_with(" ship 3.") and not tab.is_visible(role(:alert))
  expect four_figures(tab) == "+16m 08s | +11m 13s | +14m 57s | +31m 30s"
  give(tab, "00:29:08", "Meal break")
  expect tab.address() == "/?ship=3&reasons=002908-meal_break.021009-high_wind"
}

// Addresses whose ship can't be read.

test "a link that ended a sentence shows ship 1, and says so until the ship changes" {
  tab = open_tab("/?ship=3.")
  expect tab.has_text(css(".verdict h2"), "Atlas Cedar")
  expect tab.texts(role(:alert)) == [
    "The address asks for ship “3.”, which isn't a number from 1 to 999999. "
      + "This is ship 1, with none of the address's reasons.",
  ]
  tab.click("Next ship")
  expect not tab.is_visible(role(:alert))
  tab.click("Previous ship")
  expect tab.address() == "/?ship=1" and not tab.is_visible(role(:alert))
}

test "the reasons of a ship that can't be read aren't ship 1's, and giving one ends the notice" {
  tab = open_tab("/?ship=0&reasons=003549-meal_break")
  expect tab.has_text(role(:alert), "“0”")
  expect tab.value("Reason for 00:35:49") == "none_given"
  expect four_figures(tab) == "+59m 32s | +11m 37s | +0s | +3m 56s"
  give(tab, "02:55:32", "Crane fault")
  expect tab.address() == "/?ship=1&reasons=025532-crane_fault" and not tab.is_visible(role(:alert))
}

// The reason fits a stop of ship 1, and none of ship 3.
test "however a link's ship is damaged, the page quotes it and applies no reason" {
  (written, said) = each(
    ("", ""),
    ("0", "0"),
    ("-3", "-3"),
    ("abc", "abc"),
    ("1000000", "1000000"),
    ("9".repeat(40), "9".repeat(30)),
    ("1.", "1."),
    ("1,000", "1,000"),
    ("3.0", "3.0"),
    ("3e0", "3e0"),
    ("0x3", "0x3"),
    ("(3)", "(3)"),
    ("3%20", "3 "),
    ("3%", "3%"),
    ("3%E2%80", "3"),
    ("%D9%A3", "٣"),
    ("%3Cb%3E3", "<b>3"),
    ("3%26reasons%3D", "3&reasons="),
    ("3?ship=3", "3?ship=3"),
  )
  tab = open_tab("/?ship={written}{each("", "&reasons=003549-high_wind.b")}")
  expect tab.count(role(:alert)) == 1 and tab.has_text(role(:alert), "ship “{said}")
  expect text_of(tab, ".masthead p").ends_with(" ship 1.")
  expect tab.has_text(css(".verdict h2"), "Atlas Cedar")
  expect four_figures(tab) == "+59m 32s | +11m 37s | +0s | +3m 56s"
}

test "the notice is next to the headline, and on the first screen of a small phone" {
  tab = open_tab("/?ship={"W".repeat(200)}")
  for (width, height) in [(320, 568), (1280, 720)] {
    tab.resize(width, height)
    (notice, headline) = (tab.bounding_box(role(:alert)), tab.bounding_box(css(".verdict h2")))
    expect 0.0 <= headline.y - (notice.y + notice.height) < 40.0 and headline.y < F64(height)
    expect not tab.overflows_horizontally(css("html"))
  }
}

// Keeping the reasons.

fn longest_reasons(tab: BrowserTab) -> Text {
  tab.texts(css(".stops .row-link"))[..5].map(began => tab.value("Reason for {began}")).join(" ")
}

const wind_and_break = "meal_break high_wind high_wind high_wind late_truck"

test "a reload or a new tab has the same reasons" {
  tab = open_tab("/?ship=3")
  expect longest_reasons(tab) == "none_given none_given none_given none_given late_truck"
  give_wind_and_break(tab)
  expect longest_reasons(open_tab(tab.address(), browser: "another")) == wind_and_break
  tab.reload()
  expect longest_reasons(tab) == wind_and_break and not tab.is_visible(css(".ignored"))
}

test "another ship starts afresh, Back returns to the reasons, and they added no step" {
  tab = open_tab("/?ship=2")
  tab.click("Next ship")
  give_wind_and_break(tab)
  tab.click("Next ship")
  expect tab.address() == "/?ship=4"
  expect longest_reasons(tab) == longest_reasons(open_tab("/?ship=4", browser: "another"))
  tab.back()
  expect longest_reasons(tab) == wind_and_break
  tab.back()
  expect tab.address() == "/?ship=2"
}

test "Next ship and Previous ship bring a ship back with its reasons, or with none again" {
  tab = open_tab("/?ship=3")
  give(tab, "00:29:08", "Meal break")
  give(tab, "02:10:09", "High wind")
  tab.click("Next ship")
  expect tab.address() == "/?ship=4" and four_figures(tab) == "+35m 39s | +13m 30s | +0s | +4m 00s"
  tab.click("Previous ship")
  expect tab.address() == "/?ship=3&reasons=002908-meal_break.021009-high_wind"
  expect four_figures(tab) == "+17m 06s | +11m 13s | +14m 57s | +30m 32s"

  for began in ["00:29:08", "02:10:09"] { give(tab, began, "None given") }
  tab.click("Next ship")
  tab.click("Previous ship")
  expect tab.address() == "/?ship=3"
  expect four_figures(tab) == "+16m 08s | +11m 13s | +0s | +46m 27s"
}

test "a link's reasons come back too, less any that were ignored, until the page is reloaded" {
  tab = open_tab("/?ship=3&reasons=021009-high_wind.002908-tea")
  tab.click("Previous ship")
  tab.click("Next ship")
  expect tab.address() == "/?ship=3&reasons=021009-high_wind"
    and not tab.is_visible(css(".ignored"))
  tab.click("Previous ship")
  tab.reload()
  tab.click("Next ship")
  expect tab.address() == "/?ship=3"
}

test "an unknown reason in the address is ignored, and the page says so until the next is given" {
  tab = open_tab("/?ship=3")
  give_wind_and_break(tab)
  whole = tab.address()
  tab.visit(whole.replace("meal_break", "tea"))
  expect text_of(tab, ".ignored")
    == "1 reason in the address was ignored: “002908-tea” has an unknown reason."
  expect longest_reasons(tab) == "none_given high_wind high_wind high_wind late_truck"
  give(tab, "00:29:08", "Meal break")
  expect tab.address() == whole and not tab.is_visible(css(".ignored"))
}

test "reasons for no stop are all counted, and the first three are named" {
  tab = open_tab("/?ship=3&reasons=002909-high_wind.b.021009-high_wind.021009-ships_gear.d")
  expect text_of(tab, ".ignored")
    == "4 reasons in the address were ignored: "
      + "“002909-high_wind” is for no stop, “b” is for no stop, "
      + "“021009-ships_gear” is for a stop that already has one, and 1 more."
  expect longest_reasons(tab) == "none_given high_wind none_given none_given late_truck"
}

// Going from ship to ship in any order, against a plain model of the history.

// `reason` is that of the ship's longest stop, which is its break and starts as None given.
data Visit { ship: Int, reason: Text = "none_given" }

const breaks: List<Text> = ["00:35:49", "23:43:25", "00:29:08"]

const choices: List<(Text, Text)> = [
  ("None given", "none_given"), ("Ship's gear", "ships_gear"), ("High wind", "high_wind"),
]

fn Visit.address(self) -> Text {
  if @reason == "none_given" { return "/?ship={@ship}" }
  "/?ship={@ship}&reasons={breaks[@ship - 1].replace(":", "")}-{@reason}"
}

// Each step is followed by a look at the same address in a browser that has seen nothing else.
test "a button gives a ship's last reasons, and an address its own, whatever came before" {
  set_time_limit(3m)
  var rng = random.new(each(1, 2, 3))
  var history: List<Visit> = [Visit { ship: 2, reason: "high_wind" }], at = 0
  var last_visits = Map<Int, Visit>(), afresh = Map<Text, Text>()
  tab = open_tab(history[0].address())
  for _ in 0..60 {
    now = copy history[at]
    last_visits[now.ship] = now
    match rng.below(4) {
      0 if at > 0 => {
        tab.back()
        at -= 1
      }
      1 if at + 1 < history.size => {
        tab.forward()
        at += 1
      }
      2 => {
        (label, reason) = choices.filter(choice => choice.1 != now.reason)[rng.below(2)]
        give(tab, breaks[now.ship - 1], label)
        history[at] = Visit { ship: now.ship, reason }
      }
      else => {
        ship = if now.ship == 2 { 1 + 2 * rng.below(2) } else { 2 }
        tab.click(if ship > now.ship { "Next ship" } else { "Previous ship" })
        at += 1
        history.truncate(at)
        history.push(last_visits.get(ship) else Visit { ship })
      }
    }

    address = history[at].address()
    expect tab.address() == address
    if not afresh.has(address) {
      afresh[address] = text_of(open_tab(address, browser: address), ".verdict")
    }

    expect text_of(tab, ".verdict") == afresh.get(address)
  }
}
