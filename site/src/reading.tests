// Helpers with which page tests read the page back.
import test_tabs { BrowserTab, css, open_tab, wait }
import ./invent/truth { true_stops }
import ./invent/voyage { ShipNumber }
import ./rules/causes { Reason }
import ./words

pub fn text_of(tab: BrowserTab, selector: Str) -> Text { tab.texts(css(selector)).join(" | ") }

pub fn attribute_of(tab: BrowserTab, selector: Str, name: Str) -> Text {
  tab.attribute(css(selector), name) else panic("{selector} has no {name}")
}

pub fn number_in(text: Str) -> F64 { text.to_float() else panic("{text} isn't a number") }

// The corners of a path that has only M and L commands.
pub fn corners_of(path: Str) -> List<(F64, F64)> {
  var corners = List<(F64, F64)>()
  for corner in path.replace("M", "L").split('L') {
    if corner.cut(' ') is (x, some(y)) { corners.push((number_in(x), number_in(y))) }
  }

  corners
}

// Moves the pointer to a fraction of the way across an element.
pub fn point_across(tab: BrowserTab, selector: Str, fraction: F64) {
  box = tab.bounding_box(css(selector))
  tab.point_at(css(selector), fraction * box.width, box.height / 2.0)
}

// Reads a duration such as "1h 02m 03s".
pub fn seconds_in(text: Str) -> Int {
  var seconds = 0
  for part in text.split(' ') {
    seconds = seconds * 60 + (part[..part.size - 1].to_int() else panic("{text} isn't a duration"))
  }

  seconds
}

pub fn open_with_whole_shift_between_cursors(address: Str) -> BrowserTab {
  tab = open_tab(address)
  tab.click("Whole shift")
  wait(1s)
  tab.click("Bring cursors here")
  tab
}

// How far across one element another begins and ends, each as a fraction of the outer one's width.
pub fn extent_in(tab: BrowserTab, outer: Str, inner: Str) -> (F64, F64) {
  (whole, part) = (tab.bounding_box(css(outer)), tab.bounding_box(inner))
  ((part.x - whole.x) / whole.width, (part.x + part.width - whole.x) / whole.width)
}

// These are within about a pixel of each other.
pub fn is_near(fraction: F64, expected: F64) -> Bool { (fraction - expected).abs() < 0.001 }

pub fn give(tab: BrowserTab, began: Str, reason: Str) { tab.type("Reason for {began}", reason) }

// These are ship 3's three gusts.
pub fn give_wind(tab: BrowserTab) {
  for began in ["02:10:09", "02:28:28", "02:47:09"] { give(tab, began, "High wind") }
}

pub fn give_wind_and_break(tab: BrowserTab) {
  give_wind(tab)
  give(tab, "00:29:08", "Meal break")
}

// `reasons` has an entry for each of the ship's stops.
pub fn address_with(number: ShipNumber, reasons: [Reason]) -> Text {
  var address = "/?ship={number}&reasons="
  for index, seconds in true_stops(voyage.invent(number)) {
    address.add("{words.clock(seconds[0]).replace(":", "")}-{reasons[index].name}.")
  }

  address
}

pub fn four_figures(tab: BrowserTab) -> Text { text_of(tab, ".answers dd") }
