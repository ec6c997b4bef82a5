import test_tabs { css, open_tab, wait }
import ../invent/truth { true_stops }
import ../invent/voyage
import ../testing/reading { text_of }
import ../testing/steps { give, open_on_touch_screen, point_across }

with test_tabs

test "ship 3 has 49 stops wherever the cursors are, and the break leaves out 4 lost seconds" {
  tab = open_tab("/?ship=3")
  tab.type("First cursor", tab.value("Last cursor"))
  expect text_of(tab, ".stops header p").starts_with("49 in the whole shift")
  expect tab.count(css(".stops tbody tr")) == 49
  expect tab.texts(css(".stops tbody tr > :nth-child(-n+3)"))[..15] == [
    "00:29:08", "20m 58s", "Behind the lanes",
    "02:10:09", "14m 57s", "Behind the lanes",
    "02:28:28", "14m 57s", "Behind the lanes",
    "02:47:09", "14m 50s", "Behind the lanes",
    "03:30:02", "3m 06s", "Lane 2",
  ]
}

test "every stop is listed, longest first and then earliest, even across midnight" {
  number = each(1, 2, 4)
  stood = true_stops(voyage.invent(number)).sorted_by(seconds => -seconds.size)
  expect open_tab("/?ship={number}").texts(css(".stops .row-link"))
    == stood.map(seconds => words.clock(seconds[0]))
}

// A box is gripped 4 seconds into this stop. Its 178 seconds get a margin of 82.
test "clicking a stop shows it on the strip, and opens the move with most of its seconds" {
  tab = open_tab("/?ship=2")
  cursors = text_of(tab, ".totals header p")
  expect tab.texts(css(".stops tbody tr")).any(row => row.starts_with("23:30:37 2m 58s Row "))
  tab.click("23:30:37")
  wait(500ms)
  tab.type("Moment", "0")
  expect text_of(tab, ".closeup .kind") == "Reshuffle" and text_of(tab, ".now time") == "23:30:41"
  expect text_of(tab, ".strip h2") == "23:29:15 to 23:34:57"
  expect text_of(tab, ".totals header p") == cursors
  surface = tab.bounding_box(css(".surface"))
  expect 0.0 <= surface.y and surface.y + surface.height <= 800.0
}

test "a stop's four cells are in view together and clear of each other, even on a small phone" {
  // The text is larger on a touch screen.
  tab = open_on_touch_screen("/?ship=3")
  row = ".stops tbody tr:first-child"
  for width in [320, 390, 539, 540, 1280] {
    tab.resize(width, 740)
    expect not tab.overflows_horizontally(css(".stop-rows"))
    for n in 1..=4 {
      expect not tab.overflows_horizontally(css("{row} > :nth-child({n})"))
    }

    cells = tab.bounding_boxes(css("{row} > *"))
    for index, cell in cells { expect not cells[..index].any(other => other.overlaps(cell)) }
  }
}

test "the pointer opens a stop anywhere in its row, except on its reason" {
  tab = open_tab("/?ship=3")
  tab.resize(each(360, 1280), 740)
  for (part, opens) in [("select", false), ("", true)] {
    point_across(tab, ".stops tbody tr:first-child {part}", 0.4)
    tab.pointer_down()
    tab.pointer_up()
    expect (text_of(tab, ".closeup h2") != "Swing 133") == opens
    tab.press("escape")
  }
}

test "a reason that changes the main cause moves nothing, and doesn't start the replay again" {
  tab = open_tab("/?ship=3")
  tab.type("Moment", "20")
  field = "Reason for 00:29:08"
  tab.focus(field)
  watched = ".strip h2, .totals header p, .closeup h2, .now time"
  (before, place) = (text_of(tab, watched), tab.bounding_box(field))
  give(tab, "00:29:08", "Late truck")
  wait(1s)
  expect tab.texts(css(".cause"))[0] == "Truck waits +36m 37s"
  expect text_of(tab, watched) == before
  expect tab.is_focused(field) and tab.bounding_box(field) == place
}

// Elsewhere, h and l pan the strip.
test "choosing a reason by its first letter runs no shortcut" {
  tab = open_tab("/?ship=3")
  before = text_of(tab, ".strip h2")
  tab.press_in("Reason for 02:10:09", each("h", "l"))
  expect text_of(tab, ".strip h2") == before
}
