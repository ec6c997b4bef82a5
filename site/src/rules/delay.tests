import ./account { first_reasons }
import ./sketch { log_of }

fn repeated(parts: [(Charge, Int)]) -> List<Charge> {
  parts.flat_map(((charge, seconds)) => List.filled(seconds, charge))
}

fn unexplained(sketch: Str) -> Account {
  shift = Shift(log_of(sketch))
  Account(shift, first_reasons(shift))
}

// Each part is a sketch's letter, and how many seconds it lasts.
fn account_of(parts: [(Str, Int)]) -> Account {
  unexplained(parts.map(((letter, seconds)) => letter.repeat(seconds)).join(""))
}

test "the plan allows 99 seconds a box, and a break of twenty minutes" {
  expect due(0) == 1200 and due(10) == 2190
}

test "causes are ranked by their time over the plan, and not by their size" {
  given = account_of([
    (".", 3), ("Q", 4), ("q", 1), ("S", 50), ("s", 1), ("Q", 20), ("q", 96), ("w", 100),
    ("p", 1210), ("Q", 500), ("s", 1), ("S", 300), ("q", 1),
  ])
  expect overruns(given, 10).map(overrun => "{overrun.cause.name} {overrun.seconds()}")
    == ["travel 712", "reshuffles 72", "trucks 40", "stoppages 10", "unknown -737"]
}

fn allowances(sketch: Str, boxes_booked: Size) -> List<Int> {
  overruns(unexplained(sketch), boxes_booked)
    .sorted_by(overrun => Int(overrun.cause))
    .map(overrun => overrun.planned)
}

// There's a load, a reshuffle, an unload, a move from truck to truck, and an incomplete load.
test "crane travel is allowed for the complete loads and unloads, up to the number booked" {
  sketch = "qQSsSsSQqQqQ.Ss"
  expect allowances(sketch, 5) == [30, 0, 1200, 186, 279]
  expect allowances(sketch, 2) == [12, 0, 1200, 186, 0]
  expect allowances(sketch, 1) == [6, 0, 1200, 93, 0]
  expect allowances("...", 1) == [6, 0, 1200, 0, 93]
}

test "a card's click finds a swing that's on that card, and not one that's on another" {
  given = account_of([("q", 9), ("Q", 4), ("s", 2000), ("S", 20), ("s", 5), ("S", 12), ("q", 1)])
  expect worst_leg(given, :reshuffles, given.shift.whole()) == 2
  expect worst_leg(given, :travel, given.shift.whole()) == 5
  expect worst_half_hour(given, :reshuffles) == Span { from: 123, to: 1923 }
}

test "a short loss is in the middle of its worst stretch" {
  seconds = repeated([(:crane_travel, 50), (:stop(:late_truck), 4), (:crane_travel, 50)])
  expect worst_stretch(seconds, :trucks, 10) == Span { from: 47, to: 57 }
}

test "no stretch lost more than the worst" (seconds: List<Charge>, cause: Cause, n: u8) {
  length = min(Int(n) % 8, seconds.size)
  worst = worst_stretch(seconds, cause, Int(n) % 8)
  most = seconds[worst.from..worst.to].count(it => it.cause() == cause)
  expect worst.seconds() == length
  for from in 0..=seconds.size - length {
    expect seconds[from..from + length].count(it => it.cause() == cause) <= most
  }
}

test "the worst leg is judged by its seconds inside the stretch" {
  given = unexplained("wwwwwwwwwwwwwwQSsSWWWWWWWWWWq")
  expect worst_leg(given, :trucks, given.shift.whole()) == 0
  expect worst_leg(given, :trucks, Span { from: 5, to: 29 }) == 3
  expect worst_leg(given, :stoppages, Span { from: 12, to: 18 }) == 1
}

test "a swing's travel goes with the next move across a gap, and its wait and its gap don't" {
  given = account_of([("q", 20), (".", 30), ("q", 10), ("w", 15), ("s", 5), ("S", 40), ("s", 8)])
  expect overruns(given, 0).map(overrun => "{overrun.cause.name} {overrun.actual}")
    == ["reshuffles 75", "unknown 30", "trucks 15", "travel 8", "stoppages 0"]
}

test "a reason takes its stop to another card, and the allowances stay" {
  shift = account_of([("w", 100), ("Q", 2000), ("s", 1), ("p", 30)]).shift
  given = Account(shift, [:crane_fault, :late_truck])
  cards = overruns(given, 1)
  expect cards.has(Overrun { cause: :trucks, planned: 6, actual: 30 })
  expect cards.has(Overrun { cause: :stoppages, planned: 1200, actual: 100 })
  expect worst_half_hour(given, :stoppages).from == 0 and worst_half_hour(given, :trucks).to == 2131
  expect worst_leg(given, :stoppages, shift.whole()) == 0
  expect worst_leg(given, :trucks, shift.whole()) == 2
}
