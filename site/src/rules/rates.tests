import ./causes { Reason }
import ./shift { Shift }
import ./sketch { log_of }

// After a stop of 10 seconds come a load, a reshuffle, an unload, a move from truck to truck and an
// incomplete move. Each takes 3 seconds with the swing to it.
fn sample(reason: Reason) -> Account {
  Account(Shift(log_of("ppppppppppqQSsSSsSQqQQqQ.")), [reason])
}

test "both rates count only loads and unloads, and net leaves out the ship, weather and meals" {
  reason = each(Reason.all)
  net_seconds = if reason is :late_truck | :crane_fault | :none_given { 19.0 } else { 9.0 }
  expect between(sample(reason), Span { from: 0, to: 25 })
    == Rates { gross: 7200.0 / 22.0, net: 7200.0 / net_seconds }
}

test "there's no rate if no time is left" {
  expect between(sample(:high_wind), Span { from: 0, to: 10 }) == Rates { gross: 0.0, net: none }
  expect between(sample(:high_wind), Span { from: 22, to: 25 }) == Rates { gross: none, net: none }
}
