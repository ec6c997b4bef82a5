import test_tabs { BrowserTab, css, open_tab, role, wait }
import ../invent/voyage { ShipNumber }
import ../testing/reading { attribute_of, seconds_in, text_of }
import ../testing/steps { download_list, open_whole_shift, search_for }

with test_tabs

test "the list has what lies wholly between the cursors, in order" {
  tab = open_tab("/")
  rows = tab.texts(css(".ledger tbody tr"))
  expect rows.size == 8 + 7
  expect rows[7] == "Swing 126 Empty swing Row 5 → Lane 3 02:15:45 3m 38s 40s 2m 58s – –"
  expect rows[8] == "Move 127 Load Lane 3 → Row 4 02:19:23 52s 52s – – –"
  expect text_of(tab, ".ledger [aria-current=true]") == "Swing 126"
}

test "waits are sorted by their length, and not by how they're written" {
  tab = open_whole_shift(1)
  tab.click(role(:button, "Truck wait"))
  tab.click(role(:button, "Truck wait"))
  waits = tab.texts(css(".ledger .waiting")).map(seconds_in)
  expect waits.size == 25 and waits == waits.sorted().reversed() and waits[0] >= 178
}

fn open_incomplete_moves(number: ShipNumber) -> BrowserTab {
  tab = open_whole_shift(number)
  search_for(tab, "incomplete move")
  tab
}

test "each lift that lost some of its signals is listed as incomplete, with what it's missing" {
  tab = open_incomplete_moves(1)
  voyage = voyage.invent(1)
  spoiled = voyage.lifts.count(lift => voyage.log[lift.span.from - 1..lift.span.to + 1].has(none))

  // One lift fell wholly inside a gap, so nothing in the signals shows that it happened.
  unheard =
    voyage.lifts.count(lift => voyage.log[lift.span.from..lift.span.to].all(it => it is none))
  rows = tab.texts(css(".ledger tbody tr"))
  expect unheard == 1 and rows.size == spoiled - unheard
  expect rows[..3] == [
    "Move 36 Incomplete move Missing 7s on the way 22:48:29 at least 44s 37s – – 7s",
    "Move 60 Incomplete move Missing its release (may be the same as Move 61) 23:27:51 at least 1m 10s 46s 24s – –",
    "Move 61 Incomplete move Missing its grip (may be the same as Move 60) 23:29:44 at least 55s 55s – – –",
  ]
}

test "the picture of an incomplete move shows only what was heard" {
  tab = open_incomplete_moves(1)
  tab.click("Move 36")
  expect attribute_of(tab, ".guessed", "d") != "" and tab.count(css(".start, .finish")) == 2
  tab.click("Move 61")
  expect tab.count(css(".start")) == 0 and tab.count(css(".finish")) == 1
  tab.click("Move 60")
  expect tab.count(css(".start")) == 1 and tab.count(css(".finish")) == 0
  expect tab.count(css(".hook")) == 1
  tab.type("Moment", "70")
  expect tab.count(css(".hook")) == 0 and text_of(tab, ".no-signal") == "No signal"
}

test "a row opens its move, and brings the picture into view" {
  tab = open_tab("/")
  tab.click("Move 129")
  wait(500ms)
  expect text_of(tab, ".closeup h2") == "Move 129"
  scene = tab.bounding_box(css(".scene"))
  expect 0.0 <= scene.y and scene.y + scene.height <= 800.0
}

test "the download has every row that matches, and not just one page of them" {
  tab = open_whole_shift(1)
  rows = download_list(tab)[1..].map(line => line.split(',').list().map(cell => Text(cell)))
  expect tab.downloads()[0].name == "ship-1-moves.csv"
  expect text_of(tab, ".ledger header p") == "{rows.size} of the shift's {rows.size}"
  expect rows.sum(row => row[6].to_int() else panic("a wait isn't a number")) == 4627
}

test "with nothing between the cursors, the list says so and offers no download" {
  tab = open_tab("/")
  tab.type("First cursor", tab.value("Last cursor"))
  expect tab.has_text(css(".ledger"), "No whole move lies between the cursors.")
  expect tab.is_disabled("Download CSV")
}

test "the break is listed under Standing, and each column has its heading" {
  tab = open_tab("/")
  tab.click(css(".cause[data-tone=stoppages]"))
  expect text_of(tab, ".ledger thead th")
    == "Name | Kind | Route | Began | Time | Travel | Truck wait | Standing | No signal"
  expect tab.texts(css(".ledger tbody tr"))
    .has("Swing 95 Empty swing Lane 2 → Row 14 00:35:29 24m 22s 1m 23s – 22m 59s –")
}

test "the download has the list's headings, and only the rows that a search leaves" {
  lines = download_list(open_incomplete_moves(1))
  expect lines[0].ends_with("Name,Kind,Route,Began,Seconds,Travel,Truck wait,Standing,No signal")
  expect lines[1..].map(line => Text(line.cut(',').0))
    == ["Move 36", "Move 60", "Move 61", "Move 88", "Move 120", "Move 147"]
  expect lines[2]
    == "Move 60,Incomplete move,Missing its release (may be the same as Move 61),23:27:51,70,46,24,0,0"
}

// The hook waits with one box all through a gap of 59 seconds.
test "a lift that a long gap parts in two isn't passed off as two moves" {
  tab = open_incomplete_moves(4)
  expect tab.texts(css(".ledger tbody tr > :nth-child(3)"))[..2] == [
    "Missing its release (may be the same as Move 55)",
    "Missing its grip (may be the same as Move 54)",
  ]
}
