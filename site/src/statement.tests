// The statement, as it's downloaded from the page.
import test_tabs { open_tab }
import ./invent/truth { true_stops }
import ./invent/voyage
import ./testing/reading { unquoted }
import ./testing/steps { download_statement, give, give_wind, give_wind_and_break }

with test_tabs

test "the statement has the ship, its delay, the four figures and every stop in time order" {
  tab = open_tab("/?ship=3")
  give_wind_and_break(tab)
  if each(false, true) { tab.click("Whole minutes") }
  lines = download_statement(tab)
  expect tab.downloads()[0].name == "ship-3-statement.csv"
  expect lines[..12] == [
    "Ship name,Sebou Heron",
    "Ship number,3",
    "Delay in seconds,4428",
    "Delay in minutes,74",
    ",",
    "Who answers,Seconds over the plan,Minutes over the plan",
    "Terminal,1026,17",
    "Ship,673,11",
    "Weather,2684,45",
    "Not settled,45,1",
    ",",
    "Stop began,Seconds,Reason,Who answers",
  ]

  rows = lines[12..]
  expect rows.size == 49
  for index, seconds in true_stops(voyage.invent(3)) {
    expect rows[index].starts_with("{words.clock(seconds[0])},{seconds.size},")
  }

  expect rows.has("00:29:08,1258,Meal break,Terminal")
    and rows.has("02:47:09,890,High wind,Weather")
  expect rows.has("03:30:02,186,Late truck,Terminal")
}

test "a negative figure is a plain number in the statement" {
  tab = open_tab("/?ship=3")
  give_wind(tab)
  give(tab, "00:29:08", "Ship's gear")
  lines = unquoted(download_statement(tab))
  expect lines.has("Terminal,-232,-4") and lines.has("00:29:08,1258,Ship's gear,Ship")
}
