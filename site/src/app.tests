import test_tabs { css, open_tab, role, wait }
import ./invent/truth { is_booked, true_causes, was_heard_whole }
import ./invent/voyage { ShipNumber }
import ./testing/reading { attribute_of, text_of }
import ./testing/steps { open_on_touch_screen }
import ./words

with test_tabs

// The plan for 178 boxes is 178 × 99 + 1,200 = 18,822 seconds, and this log has 23,327. So the ship
// is 4,505 seconds late, which is 3,559 + 992 + 179 + 57 − 282.
test "the first screen says how late the ship was, and why" {
  tab = open_tab("/")
  expect tab.texts(css(".verdict h2")) == ["Atlas Cedar left 1h 15m 05s late"]
  expect tab.texts(css(".verdict p")) == ["178 boxes from 22:00, due at 03:13:42, done at 04:28:47"]
  expect tab.texts(css(".cause")) == [
    "Truck waits +59m 19s",
    "Reshuffles +16m 32s",
    "Stoppages +2m 59s",
    "Not known +57s",
    "Crane travel −4m 42s",
  ]
}

test "other ships are late for other reasons, and Back returns to the last" {
  tab = open_tab("/")
  expect not tab.is_visible("Previous ship")
  tab.click("Next ship")
  expect tab.has_text(css(".verdict li:first-child"), "Reshuffles")
  tab.click("Next ship")
  expect tab.has_text(css(".verdict li:first-child"), "Stoppages")
  tab.click("Previous ship")
  expect tab.address() == "/?ship=2"
  tab.back()
  expect tab.has_text(css(".verdict h2"), "Sebou Heron")
}

test "an address that names no ship shows the first" {
  tab = open_tab("/?ship={each("0", "-3", "abc", "", "1000000")}")
  expect tab.has_text(css(".verdict h2"), "Atlas Cedar")
}

test "keys step through the legs, and put the cursors round exactly one move" {
  tab = open_tab("/")
  for key in ["j", "j", "k", "[", "]"] { tab.press(key) }
  expect text_of(tab, ".closeup h2") == "Move 127"
  expect text_of(tab, ".totals header p") == "02:19:23 to 02:20:15"
  expect text_of(tab, ".figures dd") == "52s | 1 | 69.2"
  tab.press("p")
  expect tab.is_visible("Play")
}

// The page opens on Swing 126. These end on Swing 127, and on Swing 125.
test "a key that would put one cursor past the other takes both to the chosen leg" {
  (keys, shown) = each(
    (["]", "j", "j", "["], "02:20:15 to 02:22:22"),
    (["[", "k", "k", "]"], "02:12:34 to 02:14:52"),
  )
  tab = open_tab("/")
  for key in keys { tab.press(key) }
  expect text_of(tab, ".totals header p") == shown
}

test "keys zoom and pan, also after going to another ship and back" {
  tab = open_tab("/")
  tab.click("Next ship")
  tab.click("Previous ship")
  for key in ["l", "l", "h"] { tab.press(key) }
  expect text_of(tab, ".strip h2") == "02:04:58 to 02:39:58"
  for key in ["=", "=", "-"] { tab.press(key) }
  expect text_of(tab, ".strip h2") == "02:13:43 to 02:31:13"
  tab.press("0")
  wait(1s)
  expect text_of(tab, ".strip h2") == "22:00:00 to 04:28:47"
}

test "typing in the search box runs no shortcut" {
  tab = open_tab("/")
  tab.type(role(:field, "Search"), "jp0")
  expect text_of(tab, ".closeup h2") == "Swing 126"
}

test "the page fits a phone" {
  tab = open_tab("/?ship=2")
  tab.resize(360, 740)
  expect not tab.overflows_horizontally(css("html"))
}

test "the page fits the smallest touch screen, where Due doesn't cover the hour before it" {
  tab = open_on_touch_screen("/?ship=3&reasons={"x".repeat(200)}")
  expect not tab.overflows_horizontally(css("html"))
  due = tab.bounding_box(css(".overtime"))
  expect not tab.bounding_boxes(css(".hours > span")).any(hour => hour.overlaps(due))
}

test "nothing that someone does at random makes the page panic" {
  set_time_limit(3m)
  tab = open_tab("/")
  tab.set_frame_rate(4)
  tab.run_random_steps(40)
}

test "a cause's tip gives its whole time and its allowance, which is 178 × 6 seconds for trucks" {
  tab = open_tab("/")
  tab.hover(css(".cause[data-tone=trucks]"))
  wait(1s)
  expect tab.has_text(role(:tooltip), "That took 1h 17m 07s, against 17m 48s planned.")
  expect tab.has_text(role(:tooltip), "Click for the half hour with the most of it.")
}

test "the swings to reshuffles are blamed on the stowage, and not on the driver" {
  (number, first_card) = each((2, "Reshuffles +57m 06s"), (215, "Reshuffles +1h 00m 08s"))
  expect open_tab("/?ship={number}").texts(css(".cause"))[0] == first_card
}

test "the boxes that were moved in the gaps take their allowance to Not known" {
  (number, late, cards) = each(
    (
      2,
      "1h 11m 27s late",
      [
        "Reshuffles +57m 06s",
        "Truck waits +8m 42s",
        "Stoppages +5m 05s",
        "Not known +2m 05s",
        "Crane travel −1m 31s",
      ],
    ),
    (
      215,
      "1h 41m 08s late",
      [
        "Reshuffles +1h 00m 08s",
        "Crane travel +24m 21s",
        "Stoppages +7m 53s",
        "Not known +5m 21s",
        "Truck waits +3m 25s",
      ],
    ),
  )
  tab = open_tab("/?ship={number}")
  expect text_of(tab, ".verdict h2 em") == late
  expect tab.texts(css(".cause")).join(", ") == cards.join(", ")
}

test "the tip of Not known counts the 7 of 178 boxes that had no complete load or unload" {
  tab = open_tab("/")
  tab.hover(css(".cause[data-tone=unknown]"))
  wait(1s)
  expect tab.has_text(role(:tooltip), "That took 11m 48s, against 10m 51s planned for the 7 boxes ")
}

test "the tip of Crane travel counts the other 171" {
  tab = open_tab("/")
  expect attribute_of(tab, ".cause[data-tone=travel]", "data-tip")
    .contains("against 4h 25m 03s planned for the 171 boxes booked with a complete load or unload")
}

test "on any ship, the cards are what the crane really did, against the plan" (number: ShipNumber) {
  set_time_limit(3m)
  call = voyage.invent(number)
  seconds = true_causes(call)
  heard = call.lifts.count(lift => is_booked(lift) and was_heard_whole(call, lift))
  plan: List<(Cause, Text, Int)> = [
    (:trucks, "Truck waits", 6 * call.boxes_booked),
    (:reshuffles, "Reshuffles", 0),
    (:stoppages, "Stoppages", 1200),
    (:travel, "Crane travel", 93 * heard),
    (:unknown, "Not known", 93 * (call.boxes_booked - heard)),
  ]
  cards = plan
    .map(((cause, name, planned)) => (seconds.count(it => it == cause) - planned, name))
    .sorted_by(card => -card.0)
  tab = open_tab("/?ship={number}")
  expect tab.texts(css(".cause"))
    == cards.map(((over, name)) => "{name} {words.signed_duration(over)}")

  tab.click("Whole minutes")
  expect tab.texts(css(".cause strong"))
    == truth.true_minutes(cards.map(card => card.0)).map(words.signed_minutes)
}

// The page opens on Swing 133, which runs from 02:09:28 to 02:25:36.
test "i and o move the cursors, as the brackets do" {
  (first, last) = each(("[", "]"), ("i", "o"))
  tab = open_tab("/?ship=3")
  expect text_of(tab, ".totals header p") == "02:11:47 to 02:41:47"
  tab.press(first)
  expect text_of(tab, ".totals header p") == "02:09:28 to 02:41:47"
  tab.press(last)
  expect text_of(tab, ".totals header p") == "02:09:28 to 02:25:36"
}

test "a card puts the cursors round the half hour with the most of its own seconds" {
  cause = each(Cause.reshuffles, Cause.travel, Cause.unknown)
  tab = open_tab("/?ship=2")
  tab.click(css(".cause[data-tone={cause.name}]"))
  from = tab.value("First cursor").to_int() else panic("the cursor has no second")
  expect tab.value("Last cursor") == "{from + 1800}"

  // This is how many of the cause's seconds come before each second.
  var before: List<Int> = [0]
  for second, it in true_causes(voyage.invent(2)) { before.push(before[second] + Int(it == cause)) }
  for start in 0..before.size - 1800 {
    expect before[start + 1800] - before[start] <= before[from + 1800] - before[from]
  }
}
