import ../rules/sketch { log_of }

test "an arc runs from the grip to the release, and a gap in it is only guessed at" {
  arc = through(log_of("qQQ..Ssq"), Span { from: 1, to: 6 })
  expect arc.heard == "M-1400 -1001L-1400 -1002M2000 -1005L2000 -1006"
  expect arc.guessed == "M-1400 -1002L2000 -1005"
  expect arc.dots == "M-1400 -1001h0M-1400 -1002h0M2000 -1005h0M2000 -1006h0"
}

test "an arc stops at the last reading if the release was lost" {
  expect through(log_of("qQS."), Span { from: 1, to: 3 }).heard == "M-1400 -1001L2000 -1002"
  expect through(log_of("qQS"), Span { from: 1, to: 3 }).guessed == ""
}

test "each place where the hook stood is given once" {
  shift = Shift(log_of("sHHHHHHHHHHHQWWWWWWWWWW..WWWWWWWWWWq"))
  found = standstills(shift, shift.legs[1].span)
  expect found.map(it => "{it.activity.name} {it.seconds} at {it.place.trolley}")
    == ["standing_still 11 at 2000", "waiting_for_truck 20 at -1400"]
}

test "two stops in one place are kept apart, since each has its own reason" {
  shift = Shift(log_of("hhhhhhhhhhHHHQWWWWWWWWWWQWWWWWWWWWWWq"))
  expect standstills(shift, shift.legs[1].span).map(it => (it.stop, it.seconds))
    == [(0, 3), (1, 10), (2, 11)]
}
