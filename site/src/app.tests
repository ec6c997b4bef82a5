import test_tabs { css, open_tab }

with test_tabs

// The plan for 178 boxes is 178 × 99 + 1,200 = 18,822 seconds, and this log has 23,327. So the ship
// is 4,505 seconds late, which is 3,559 + 539 + 513 + 179 − 285.
test "the first screen says how late the ship was, and why" {
  tab = open_tab("/")
  expect tab.texts(css(".verdict h2")) == ["Atlas Cedar left 1h 15m 05s late"]
  expect tab.texts(css(".verdict p")) == ["178 boxes from 22:00, due at 03:13:42, done at 04:28:47"]
  expect tab.texts(css(".cause")) == [
    "Truck waits +59m 19s",
    "Reshuffles +8m 59s",
    "Lost signals +8m 33s",
    "Stoppages +2m 59s",
    "Crane travel −4m 45s",
  ]
}

test "other ships are late for other reasons, and Back returns to the last" {
  tab = open_tab("/")
  expect not tab.is_visible("Previous ship")
  tab.click("Next ship")
  expect tab.has_text(css(".verdict li:first-child"), "Reshuffles")
  tab.click("Next ship")
  expect tab.has_text(css(".verdict li:first-child"), "Stoppages")
  tab.click("Previous ship")
  expect tab.address() == "/?ship=2"
  tab.back()
  expect tab.has_text(css(".verdict h2"), "Sebou Heron")
}

test "an address that names no ship shows the first" {
  tab = open_tab("/?ship={each("0", "-3", "abc", "", "1000000")}")
  expect tab.has_text(css(".verdict h2"), "Atlas Cedar")
}
