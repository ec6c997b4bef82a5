// Helpers with which page tests open the page, and do what a planner would.
import test_tabs { BrowserTab, css, open_blank_tab, open_tab, role, wait }
import ../invent/truth { true_stops }
import ../invent/voyage { ShipNumber }
import ../rules/causes { Reason }
import ../words

// The cursors are put round the whole shift, and the strip stays where it opened.
pub fn open_whole_shift(number: ShipNumber) -> BrowserTab {
  tab = open_tab("/?ship={number}")
  tab.click("Total the whole shift")
  tab
}

// `reasons` has an entry for each of the ship's stops.
pub fn open_with_reasons(number: ShipNumber, reasons: [Reason]) -> BrowserTab {
  var address = "/?ship={number}&reasons="
  for index, seconds in true_stops(voyage.invent(number)) {
    address.add("{words.clock(seconds[0]).replace(":", "")}-{reasons[index].name}.")
  }

  open_tab(address)
}

// It starts at the smallest phone's size. A touch screen has to be there before the page loads.
pub fn open_on_touch_screen(address: Str) -> BrowserTab {
  tab = open_blank_tab()
  tab.add_touch_screen()
  tab.resize(320, 568)
  tab.visit(address)
  tab
}

// Moves the pointer to a fraction of the way across an element.
pub fn point_across(tab: BrowserTab, selector: Str, fraction: F64) {
  box = tab.bounding_box(css(selector))
  tab.point_at(css(selector), fraction * box.width, box.height / 2.0)
}

pub fn give(tab: BrowserTab, began: Str, reason: Str) { tab.type("Reason for {began}", reason) }

// These are ship 3's three gusts.
pub fn give_wind(tab: BrowserTab) {
  for began in ["02:10:09", "02:28:28", "02:47:09"] { give(tab, began, "High wind") }
}

pub fn give_wind_and_break(tab: BrowserTab) {
  give_wind(tab)
  give(tab, "00:29:08", "Meal break")
}

pub fn search_for(tab: BrowserTab, typed: Str) {
  tab.type(role(:field, "Search"), typed)
  wait(1s)
}

// Each of these returns the lines of the file.
pub fn download_statement(tab: BrowserTab) -> List<Text> { download(tab, "Download statement") }
pub fn download_list(tab: BrowserTab) -> List<Text> { download(tab, "Download CSV") }

fn download(tab: BrowserTab, button: Str) -> List<Text> {
  tab.click(button)
  file = tab.downloads().last() else panic("nothing was downloaded")
  file.text().lines().map(line => Text(line))
}
