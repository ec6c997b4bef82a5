// Helpers with which page tests read the page back. None of them changes it.
import test_tabs { BrowserTab, css }

pub fn text_of(tab: BrowserTab, selector: Str) -> Text { tab.texts(css(selector)).join(" | ") }

pub fn attribute_of(tab: BrowserTab, selector: Str, name: Str) -> Text {
  tab.attribute(css(selector), name) else panic("{selector} has no {name}")
}

pub fn number_in(text: Str) -> F64 { text.to_float() else panic("{text} isn't a number") }

// The corners of a path that has only M and L commands.
pub fn corners_of(path: Str) -> List<(F64, F64)> {
  var corners = List<(F64, F64)>()
  for corner in path.replace("M", "L").split('L') {
    if corner.cut(' ') is (x, some(y)) { corners.push((number_in(x), number_in(y))) }
  }

  corners
}

// Reads a duration such as "1h 02m 03s".
pub fn seconds_in(text: Str) -> Int {
  var seconds = 0
  for part in text.split(' ') {
    seconds = seconds * 60 + (part[..part.size - 1].to_int() else panic("{text} isn't a duration"))
  }

  seconds
}

// How far across one element another begins and ends, each as a fraction of the outer one's width.
pub fn extent_in(tab: BrowserTab, outer: Str, inner: Str) -> (F64, F64) {
  (whole, part) = (tab.bounding_box(css(outer)), tab.bounding_box(inner))
  ((part.x - whole.x) / whole.width, (part.x + part.width - whole.x) / whole.width)
}

// These are within about a pixel of each other.
pub fn is_near(fraction: F64, expected: F64) -> Bool { (fraction - expected).abs() < 0.001 }

pub fn four_figures(tab: BrowserTab) -> Text { text_of(tab, ".answers dd") }

// The CSV writer may put a cell in quotes, which a reader takes off.
pub fn unquoted(lines: [Text]) -> List<Text> { lines.map(line => line.replace(`"`, "")) }
