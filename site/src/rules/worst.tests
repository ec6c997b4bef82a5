import ./sketch { account_of, spelled_out }

fn repeated(parts: [(Charge, Int)]) -> List<Charge> {
  parts.flat_map(((charge, seconds)) => List.filled(seconds, charge))
}

test "a card's click finds a swing that's on that card, and not one that's on another" {
  account = account_of(spelled_out([
    ("q", 9), ("Q", 4), ("s", 2000), ("S", 20), ("s", 5), ("S", 12), ("q", 1),
  ]))
  expect leg_in(account, :reshuffles, account.shift.whole()) == 2
  expect leg_in(account, :travel, account.shift.whole()) == 5
  expect half_hour(account, :reshuffles) == Span { from: 123, to: 1923 }
}

test "a short run of a cause's seconds is in the middle of its worst stretch" {
  seconds = repeated([(:crane_travel, 50), (:stop(:late_truck), 4), (:crane_travel, 50)])
  expect worst_stretch(seconds, :trucks, 10) == Span { from: 47, to: 57 }
}

test "no stretch has more of a cause than the worst" (seconds: List<Charge>, cause: Cause, n: u8) {
  length = min(Int(n) % 8, seconds.size)
  worst = worst_stretch(seconds, cause, Int(n) % 8)
  most = seconds[worst.from..worst.to].count(it => it.cause() == cause)
  expect worst.seconds() == length
  for from in 0..=seconds.size - length {
    expect seconds[from..from + length].count(it => it.cause() == cause) <= most
  }
}

test "the worst leg is judged by its seconds inside the stretch" {
  account = account_of("wwwwwwwwwwwwwwQSsSWWWWWWWWWWq")
  expect leg_in(account, :trucks, account.shift.whole()) == 0
  expect leg_in(account, :trucks, Span { from: 5, to: 29 }) == 3
  expect leg_in(account, :stoppages, Span { from: 12, to: 18 }) == 1
}

test "a reason takes its stop to another card, and the cards' clicks follow" {
  shift = account_of(spelled_out([("w", 100), ("Q", 2000), ("s", 1), ("p", 30)])).shift
  account = Account(shift, [:crane_fault, :late_truck])
  expect half_hour(account, :stoppages).from == 0 and half_hour(account, :trucks).to == 2131
  expect leg_in(account, :stoppages, shift.whole()) == 0
  expect leg_in(account, :trucks, shift.whole()) == 2
}
