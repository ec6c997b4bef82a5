import ./sketch { log_of }

test "a second in a gap belongs with the nearer leg" {
  shift = Shift(log_of("qqQQ....ss"))
  expect [-5, 1, 2, 3, 5, 6, 8, 99].map(second => shift.leg_nearest(second))
    == [0, 0, 1, 1, 1, 2, 2, 2]
}

test "a stop's leg has most of its seconds that were heard, and is the earlier on a tie" {
  (sketch, leg) =
    each(("hhhhHHHHHH", 1), ("hhhhhHHHHH", 0), ("hhhhhHH......HH", 0), ("hHHHHhhhhh", 2))
  shift = Shift(log_of(sketch))
  expect shift.leg_of(shift.stops[0]) == leg
}
