// Going from ship to ship in any order, against a plain model of the history.
import random
import test_tabs { BrowserTab, open_tab }
import ./testing/reading { text_of }
import ./testing/steps { give }

with test_tabs

// `reason` is that of the ship's longest stop, which is its break and starts as None given.
data Visit { ship: Int, reason: Text = "none_given" }

const breaks: List<Text> = ["00:35:49", "23:43:25", "00:29:08"]

const choices: List<(Text, Text)> = [
  ("None given", "none_given"), ("Ship's gear", "ships_gear"), ("High wind", "high_wind"),
]

fn Visit.address(self) -> Text {
  if @reason == "none_given" { return "/?ship={@ship}" }
  "/?ship={@ship}&reasons={breaks[@ship - 1].replace(":", "")}-{@reason}"
}

fn answers(tab: BrowserTab) -> Text { text_of(tab, ".verdict") }

// Each step is followed by a look at the same address in a browser that has seen nothing else.
test "a button gives a ship's last reasons, and an address its own, whatever came before" {
  set_time_limit(3m)
  var rng = random.new(each(1, 2, 3))
  var history: List<Visit> = [Visit { ship: 2, reason: "high_wind" }], at = 0
  var last_shown = Map<Int, Visit>(), afresh = Map<Text, Text>()
  tab = open_tab(history[0].address())
  for _ in 0..60 {
    now = copy history[at]
    last_shown[now.ship] = now
    match rng.below(4) {
      0 if at > 0 => {
        tab.back()
        at -= 1
      }
      1 if at + 1 < history.size => {
        tab.forward()
        at += 1
      }
      2 => {
        (label, reason) = choices.filter(choice => choice.1 != now.reason)[rng.below(2)]
        give(tab, breaks[now.ship - 1], label)
        history[at] = Visit { ship: now.ship, reason }
      }
      else => {
        ship = if now.ship == 2 { 1 + 2 * rng.below(2) } else { 2 }
        tab.click(if ship > now.ship { "Next ship" } else { "Previous ship" })
        at += 1
        history.truncate(at)
        history.push(last_shown.get(ship) else Visit { ship })
      }
    }

    address = history[at].address()
    expect tab.address() == address
    if not afresh.has(address) {
      afresh[address] = answers(open_tab(address, browser: address))
    }

    expect answers(tab) == afresh.get(address)
  }
}
