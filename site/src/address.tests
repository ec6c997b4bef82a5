import ./invent/truth { reasons_from }
import ./rules/sketch { log_of }

// The hook is parked from 22:00:00, and waits for a truck from 22:00:10.
fn sample() -> Shift { Shift(log_of("ppppppppppwwwwwwwwww")) }

test "only a reason that a stop didn't start with is written" {
  expect write_reasons(sample(), [:none_given, :late_truck]) == ""
  expect write_reasons(sample(), [:late_truck, :none_given])
    == "220000-late_truck.220010-none_given"
}

test "a flawed entry is ignored, and the others still count" {
  (entry, flaw) = each(
    ("220000-tea", Flaw.unknown_reason),
    ("220000", Flaw.unknown_reason),
    ("220001-high_wind", Flaw.no_stop),
    ("é", Flaw.no_stop),
    ("220010-high_wind", Flaw.repeated),
  )
  expect read_reasons(sample(), "220010-crane_fault.{entry}.220000-meal_break.")
    == Reasons { reasons: [:meal_break, :crane_fault], ignored: [Ignored { entry, flaw }] }
}

test "on any ship, any reasons read back as they were written" (number: ShipNumber, seed: u32) {
  set_time_limit(2m)
  shift = Shift(voyage.invent(number).log)
  reasons = reasons_from(seed, shift.stops.size)
  expect read_reasons(shift, write_reasons(shift, reasons)) == Reasons { reasons, ignored: [] }
}
