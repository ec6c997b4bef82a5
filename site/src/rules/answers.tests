import ./causes { Reason }
import ./shift { Shift }
import ./sketch { log_of }

// There are just two stops, of 900 and 500 seconds, and no box is booked.
fn figures(first: Reason, second: Reason) -> List<Int> {
  shift = Shift(log_of("p".repeat(900) + "w".repeat(500)))
  for_delay(Account(shift, [first, second]), 0).map(answer => answer.over_plan)
}

test "the break covers meals first, and then stops with no reason, up to their time" {
  expect figures(:meal_break, :none_given) == [0, 0, 0, 200]
  expect figures(:none_given, :meal_break) == [0, 0, 0, 200]
  expect figures(:meal_break, :meal_break) == [200, 0, 0, 0]
  expect figures(:high_wind, :none_given) == [-700, 0, 900, 0]
}

test "the ship and the weather get none of the break" {
  expect figures(:ships_gear, :high_wind) == [-1200, 900, 500, 0]
}

test "a box that was never heard is allowed to Not settled" {
  nothing = Account(Shift(log_of("...")), [])
  expect for_delay(nothing, 1).map(answer => answer.over_plan) == [-1206, 0, 0, -90]
}
