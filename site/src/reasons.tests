// Giving reasons on the page, and keeping them in its address.
import test_tabs { BrowserTab, css, open_tab }
import ./testing/reading { four_figures, text_of }
import ./testing/steps { give, give_wind_and_break }

with test_tabs

fn longest_reasons(tab: BrowserTab) -> Text {
  tab.texts(css(".stops .row-link"))[..5].map(began => tab.value("Reason for {began}")).join(" ")
}

const wind_and_break = "meal_break high_wind high_wind high_wind late_truck"

test "a reload or a new tab has the same reasons" {
  tab = open_tab("/?ship=3")
  expect longest_reasons(tab) == "none_given none_given none_given none_given late_truck"
  give_wind_and_break(tab)
  expect longest_reasons(open_tab(tab.address(), browser: "another")) == wind_and_break
  tab.reload()
  expect longest_reasons(tab) == wind_and_break and not tab.is_visible(css(".ignored"))
}

test "another ship starts afresh, Back returns to the reasons, and they added no step" {
  tab = open_tab("/?ship=2")
  tab.click("Next ship")
  give_wind_and_break(tab)
  tab.click("Next ship")
  expect tab.address() == "/?ship=4"
  expect longest_reasons(tab) == longest_reasons(open_tab("/?ship=4", browser: "another"))
  tab.back()
  expect longest_reasons(tab) == wind_and_break
  tab.back()
  expect tab.address() == "/?ship=2"
}

test "Next ship and Previous ship bring a ship back with its reasons, or with none again" {
  tab = open_tab("/?ship=3")
  give(tab, "00:29:08", "Meal break")
  give(tab, "02:10:09", "High wind")
  tab.click("Next ship")
  expect tab.address() == "/?ship=4" and four_figures(tab) == "+35m 39s | +13m 30s | +0s | +4m 00s"
  tab.click("Previous ship")
  expect tab.address() == "/?ship=3&reasons=002908-meal_break.021009-high_wind"
  expect four_figures(tab) == "+17m 06s | +11m 13s | +14m 57s | +30m 32s"

  for began in ["00:29:08", "02:10:09"] { give(tab, began, "None given") }
  tab.click("Next ship")
  tab.click("Previous ship")
  expect tab.address() == "/?ship=3"
  expect four_figures(tab) == "+16m 08s | +11m 13s | +0s | +46m 27s"
}

test "a link's reasons come back too, less any that were ignored, until the page is reloaded" {
  tab = open_tab("/?ship=3&reasons=021009-high_wind.002908-tea")
  tab.click("Previous ship")
  tab.click("Next ship")
  expect tab.address() == "/?ship=3&reasons=021009-high_wind"
    and not tab.is_visible(css(".ignored"))
  tab.click("Previous ship")
  tab.reload()
  tab.click("Next ship")
  expect tab.address() == "/?ship=3"
}

test "an unknown reason in the address is ignored, and the page says so until the next is given" {
  tab = open_tab("/?ship=3")
  give_wind_and_break(tab)
  whole = tab.address()
  tab.visit(whole.replace("meal_break", "tea"))
  expect text_of(tab, ".ignored")
    == "1 reason in the address was ignored: “002908-tea” has an unknown reason."
  expect longest_reasons(tab) == "none_given high_wind high_wind high_wind late_truck"
  give(tab, "00:29:08", "Meal break")
  expect tab.address() == whole and not tab.is_visible(css(".ignored"))
}

test "reasons for no stop are all counted, and the first three are named" {
  tab = open_tab("/?ship=3&reasons=002909-high_wind.b.021009-high_wind.021009-ships_gear.d")
  expect text_of(tab, ".ignored")
    == "4 reasons in the address were ignored: "
      + "“002909-high_wind” is for no stop, “b” is for no stop, "
      + "“021009-ships_gear” is for a stop that already has one, and 1 more."
  expect longest_reasons(tab) == "none_given high_wind none_given none_given late_truck"
}
