// Searching the list of moves on the page.
import random
import test_tabs { BrowserTab, css, role }
import ./testing/reading { text_of }
import ./testing/steps { download_list, open_whole_shift, search_for }

with test_tabs

// The lines of the download, without its headings.
fn downloaded(tab: BrowserTab) -> List<Text> {
  if tab.is_disabled("Download CSV") { [] } else { download_list(tab)[1..].list() }
}

test "a row or a lane finds only the entries that name it, in the list and in its download" {
  tab = open_whole_shift(3)
  for (typed, count) in [("Row 3", 33), ("row 1", 11), ("Lane 2", 126)] {
    search_for(tab, typed)
    expect downloaded(tab).size == count
    expect text_of(tab, ".ledger [role=status]").ends_with(" of {count}")
    expect text_of(tab, ".ledger header p") == "361 of the shift's 361"
  }
}

test "a move's number, a time, or a row and another word find just those moves" {
  tab = open_whole_shift(3)
  for (typed, names) in [
    ("Move 2", "Move 2"),
    ("unload row 3", "Move 7 | Move 10 | Move 11 | Move 12 | Move 13 | Move 14"),
    ("02:25:36", "Move 134"),
    ("02:25", "Move 134"),
  ] {
    search_for(tab, typed)
    expect text_of(tab, ".ledger .row-link") == names
  }
}

// A slow model, which works from a line of the download. A term is a name and its number, a time
// or any other word.
fn has_term(line: Str, term: Str) -> Bool {
  cells =
    line.lower_ascii().replace(" to lane", " → lane").replace(" to row", " → row").split(',').list()
  text = " {cells[0]} / {cells[1]} / {cells[2].replace(")", "")} "
  wanted = term.lower_ascii()
  if wanted.has(':') { return cells[3].starts_with(wanted) }
  text.contains(if wanted.has(' ') { " {wanted} " } else { wanted })
}

// Most terms are taken from one line, so that they often find something together.
fn term_from(line: Str, edit rng: random.Rng) -> Text {
  cells = line.split(',').list()
  others = ["load", "SWING", "row", "ane", "3", "25", "missing", "to", "→", "same"]
  match rng.below(6) {
    0 => cells[0]
    1 => cells[3]
    2 => cells[3][..5]
    3 => "{["Row", "lane", "MOVE", "swing"][rng.below(4)]} {1 + rng.below(14)}"
    4 if cells[2].cut_text(" to ") is (_, some(place)) => place
    else => others[rng.below(others.size)]
  }
}

test "any search finds just the entries that have all of its terms" {
  set_time_limit(3m)
  number = each(1, 2, 4)
  var rng = random.new(number)
  tab = open_whole_shift(number)
  lines = downloaded(tab)
  for _ in 0..60 {
    source = lines[rng.below(lines.size)]
    terms = List.filled_by(1 + rng.below(3), _ => term_from(source, edit rng))

    // A number goes first, since after "row" or "swing" the two would be one term.
    typed = terms.sorted_by(term => term.to_int() is none).join(" ")
    search_for(tab, typed)
    expect (typed, downloaded(tab))
      == (typed, lines.filter(line => terms.all(term => has_term(line, term))))
  }
}

// Move 60 says that it may be the same as Move 61.
test "a move's number also finds an entry that names it, and a stray number finds no time" {
  tab = open_whole_shift(1)
  for (typed, names) in [
    ("MOVE  61", "Move 60 | Move 61"),
    ("23:27 60", "Swing 60 | Move 60"),
    ("23:27 51", ""),
    ("27:51", ""),
    ("2:19:23", "Move 127"),
  ] {
    search_for(tab, typed)
    expect text_of(tab, ".ledger .row-link") == names
  }
}

test "a search leaves the filter of kinds as it was, and both can be cleared when nothing matches" {
  tab = open_whole_shift(3)
  tab.click("Filter by Kind")
  tab.click(css(".table-choices label", text: "Reshuffle 8"))
  search_for(tab, "Move 2")
  expect text_of(tab, ".table-choices")
    == "Empty swing 0 Incomplete move 0 Incomplete swing 0 Load 0 Reshuffle 0 Unload 1"
  expect downloaded(tab).is_empty()
  search_for(tab, "Row 99")
  tab.click("Clear filters")
  expect tab.value(role(:field, "Search")) == "" and downloaded(tab).size == 361
}

test "a row and a lane together find what went either way between them" {
  tab = open_whole_shift(3)
  search_for(tab, "row 3 lane 2")
  expect text_of(tab, ".ledger .row-link")
    == "Swing 6 | Move 7 | Swing 8 | Move 11 | Swing 12 | Swing 100 | Swing 112"
}
