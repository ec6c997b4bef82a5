import ./sketch { log_of }

// There's a load at 1-4, one with a wait at 6-20, an incomplete one at 22-28 and an unload at
// 29-31.
fn sample() -> Shift { Shift(log_of("qQQSsqWWWWWWWWWWWQSSsqQQ..SSsSQq")) }

fn spans_of(found: [Leg]) -> Text { found.map(leg => "{leg.span.from}-{leg.span.to}").join(" ") }

test "the seconds between the cursors are shared out among the activities" {
  shares = time_between(sample(), Span { from: 3, to: 25 }).filter(share => share.seconds > 0)
  expect shares.map(share => "{share.activity.name} {share.seconds}") == [
    "loading 4",
    "swinging_empty 4",
    "waiting_for_truck 11",
    "carrying_unclassified 2",
    "no_signal 1",
  ]
}

test "a leg that touches a cursor is between them, and one that passes it is cut" {
  expect spans_of(legs_between(sample(), Span { from: 4, to: 20 })) == "4-6 6-20"
  expect spans_of(legs_cut_by(sample(), Span { from: 4, to: 20 })) == ""
  expect spans_of(legs_between(sample(), Span { from: 3, to: 19 })) == "4-6"
  expect spans_of(legs_cut_by(sample(), Span { from: 3, to: 19 })) == "1-4 6-20"
  expect positions_between(sample(), Span { from: 4, to: 20 }) == [2, 3]
  expect positions_between(sample(), Span { from: 3, to: 19 }) == [2]
}

test "an average leaves out the incomplete move, and is rounded to the nearest second" {
  whole = sample().whole()
  expect average(sample(), whole, :load) == Average { duration: 9, waiting: 6 }
  expect average(sample(), whole, :unload) == Average { duration: 2, waiting: 0 }
  expect average(sample(), whole, :incomplete_move) is none
  expect average(sample(), whole, :reshuffle) is none
}

test "an incomplete move is counted under its own kind, and a move that's cut isn't counted" {
  counts = Kind.all.map(kind => count_between(sample(), Span { from: 2, to: 31 }, kind))
  expect counts == [1, 1, 0, 0, 1, 3, 0]
}

test "a leg that both cursors fall in is cut once" {
  expect spans_of(legs_cut_by(sample(), Span { from: 8, to: 12 })) == "6-20"
}

test "cursors at the same second have nothing between them" {
  nothing = Span { from: 10, to: 10 }
  expect legs_between(sample(), nothing).is_empty() and legs_cut_by(sample(), nothing).is_empty()
  expect average(sample(), nothing, :load) is none
}
