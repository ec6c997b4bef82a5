// Searching the list of moves on the page.
import test_tabs { BrowserTab, css, open_tab, role, wait }
import ./reading { text_of }

with test_tabs

fn open_whole_shift(number: Int) -> BrowserTab {
  tab = open_tab("/?ship={number}")
  tab.click("Total the whole shift")
  tab
}

fn search_for(tab: BrowserTab, typed: Str) {
  tab.type(role(:field, "Search"), typed)
  wait(1s)
}

// The lines of the download, without its headings.
fn downloaded(tab: BrowserTab) -> List<Text> {
  if tab.is_disabled("Download CSV") { return [] }
  tab.click("Download CSV")
  file = tab.downloads().last() else panic("nothing was downloaded")
  file.text().lines()[1..].map(line => Text(line))
}

test "a row or a lane finds only the entries that name it, in the list and in its download" {
  tab = open_whole_shift(3)
  for (typed, count) in [("Row 3", 33), ("row 1", 11), ("Lane 2", 126)] {
    search_for(tab, typed)
    expect downloaded(tab).size == count
    expect text_of(tab, ".ledger [role=status]").ends_with(" of {count}")
    expect text_of(tab, ".ledger header p") == "361 of the shift's 361"
  }
}

test "a move's number, a time, or a row and another word find just those moves" {
  tab = open_whole_shift(3)
  for (typed, names) in [
    ("Move 2", "Move 2"),
    ("unload row 3", "Move 7 | Move 10 | Move 11 | Move 12 | Move 13 | Move 14"),
    ("02:25:36", "Move 134"),
    ("02:25", "Move 134"),
  ] {
    search_for(tab, typed)
    expect text_of(tab, ".ledger .row-link") == names
  }
}
