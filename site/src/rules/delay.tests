import ./sketch { log_of }

fn repeated(parts: [(Activity, Int)]) -> List<Activity> {
  parts.flat_map(((activity, seconds)) => List.filled(seconds, activity))
}

test "the plan allows 99 seconds a box, and a break of twenty minutes" {
  expect due(0) == 1200 and due(10) == 2190
}

test "causes are ranked by their time over the plan, and not by their size" {
  seconds = repeated([
    (:loading, 500), (:unloading, 300), (:swinging_empty, 100), (:waiting_for_truck, 100),
    (:reshuffling, 50), (:shifting_on_quay, 20), (:standing_still, 1210), (:no_signal, 3),
    (:carrying_unclassified, 4),
  ])
  expect overruns(seconds, 10).map(overrun => "{overrun.cause.name} {overrun.seconds()}")
    == ["reshuffles 70", "trucks 40", "stoppages 10", "unknown 7", "travel -30"]
}

test "a short loss is in the middle of its worst stretch" {
  seconds = repeated([(:loading, 50), (:waiting_for_truck, 4), (:loading, 50)])
  expect worst_stretch(seconds, :trucks, 10) == Span { from: 47, to: 57 }
}

test "no stretch lost more than the worst" (seconds: List<Activity>, cause: Cause, n: u8) {
  length = min(Int(n) % 8, seconds.size)
  worst = worst_stretch(seconds, cause, Int(n) % 8)
  most = seconds[worst.from..worst.to].count(it => cause_of(it) == cause)
  expect worst.seconds() == length
  for from in 0..=seconds.size - length {
    expect seconds[from..from + length].count(it => cause_of(it) == cause) <= most
  }
}

test "the worst leg is judged by its seconds inside the stretch" {
  shift = Shift(log_of("wwwwwwwwwwwwwwQSsSWWWWWWWWWWq"))
  expect worst_leg(shift, :trucks, shift.whole()) == 0
  expect worst_leg(shift, :trucks, Span { from: 5, to: 29 }) == 3
  expect worst_leg(shift, :stoppages, Span { from: 12, to: 18 }) == 1
}
