import ./sketch { account_of, spelled_out }

test "the plan allows 99 seconds a box, and a break of twenty minutes" {
  expect due(0) == 1200 and due(10) == 2190
}

test "the delay is how far the log runs past when the ship was due" {
  shift = account_of(".".repeat(1300)).shift
  expect [0, 1, 2].map(boxes_booked => seconds_late(shift, boxes_booked)) == [100, 1, -98]
}

test "causes are ranked by their time over the plan, and not by their size" {
  account = account_of(spelled_out([
    (".", 3), ("Q", 4), ("q", 1), ("S", 50), ("s", 1), ("Q", 20), ("q", 96), ("w", 100),
    ("p", 1210), ("Q", 500), ("s", 1), ("S", 300), ("q", 1),
  ]))
  expect overruns(account, 10).map(overrun => "{overrun.cause.name} {overrun.seconds()}")
    == ["travel 712", "reshuffles 72", "trucks 40", "stoppages 10", "unknown -737"]
}

fn allowances(sketch: Str, boxes_booked: Size) -> List<Int> {
  overruns(account_of(sketch), boxes_booked)
    .sorted_by(overrun => Int(overrun.cause))
    .map(overrun => overrun.planned)
}

// There's a load, a reshuffle, an unload, a move from truck to truck, and an incomplete load.
test "crane travel is allowed for the complete loads and unloads, up to the number booked" {
  sketch = "qQSsSsSQqQqQ.Ss"
  expect allowances(sketch, 5) == [30, 0, 1200, 186, 279]
  expect allowances(sketch, 2) == [12, 0, 1200, 186, 0]
  expect allowances(sketch, 1) == [6, 0, 1200, 93, 0]
  expect allowances("...", 1) == [6, 0, 1200, 0, 93]
}

test "a swing's travel goes with the next move across a gap, and its wait and its gap don't" {
  account = account_of(spelled_out([
    ("q", 20), (".", 30), ("q", 10), ("w", 15), ("s", 5), ("S", 40), ("s", 8),
  ]))
  expect overruns(account, 0).map(overrun => "{overrun.cause.name} {overrun.actual}")
    == ["reshuffles 75", "unknown 30", "trucks 15", "travel 8", "stoppages 0"]
}

test "a reason takes its stop to another card, and the allowances stay" {
  shift = account_of(spelled_out([("w", 100), ("Q", 2000), ("s", 1), ("p", 30)])).shift
  account = Account(shift, [:crane_fault, :late_truck])
  cards = overruns(account, 1)
  expect cards.has(Overrun { cause: :trucks, planned: 6, actual: 30 })
  expect cards.has(Overrun { cause: :stoppages, planned: 1200, actual: 100 })
}
