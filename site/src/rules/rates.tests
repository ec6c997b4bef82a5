import ./causes { Reason }
import ./sketch { log_of }

// There are complete loads at 1-4 and 6-20, and an incomplete one at 22-28.
test "the pace counts only complete moves, and not the incomplete one's time or the swing to it" {
  shift = Shift(log_of("qQQSsqWWWWWWWWWWWQSSsqQQ..SSsSQq"))
  expect seconds_left_out(shift, Span { from: 0, to: 30 }) == 2 + 6
  expect moves_an_hour(shift, Span { from: 0, to: 30 }) == 2.0 * 3600.0 / 22.0
  expect moves_an_hour(shift, Span { from: 20, to: 28 }) is none
  expect moves_an_hour(shift, Span { from: 10, to: 10 }) is none
}

test "a wait for a truck counts against the pace, even in an incomplete move" {
  shift = Shift(log_of(".SWWWWWWWWWWQ"))
  expect seconds_left_out(shift, shift.whole()) == 3 and moves_an_hour(shift, shift.whole()) == 0.0
}

// After a stop of 10 seconds come a load, a reshuffle, an unload, a move from truck to truck and an
// incomplete move. Each takes 3 seconds with the swing to it.
fn sample(reason: Reason) -> Account {
  Account(Shift(log_of("ppppppppppqQSsSSsSQqQQqQ.")), [reason])
}

test "both rates of boxes count only loads and unloads, and net leaves out the ship, weather and meals" {
  reason = each(Reason.all)
  net_seconds = if reason is :late_truck | :crane_fault | :none_given { 19.0 } else { 9.0 }
  expect boxes_an_hour(sample(reason), Span { from: 0, to: 25 })
    == BoxRates { gross: 7200.0 / 22.0, net: 7200.0 / net_seconds }
}

test "there's no rate if no time is left" {
  expect boxes_an_hour(sample(:high_wind), Span { from: 0, to: 10 })
    == BoxRates { gross: 0.0, net: none }
  expect boxes_an_hour(sample(:high_wind), Span { from: 22, to: 25 })
    == BoxRates { gross: none, net: none }
}
