import ../invent/truth { true_minutes }

test "half a minute goes up, on either side of zero" {
  expect [0, 29, 30, 3589, 3930, -30, -31, -90].map(nearest) == [0, 0, 1, 60, 66, 0, -1, -1]
}

test "each part has its nearest minute if those add up" {
  expect share_out([1026, 673, 2684, 45]) == [17, 11, 45, 1]
  expect share_out([-427, 3704, 0, 312]) == [-7, 62, 0, 5]
  expect share_out([]) == []
}

test "if the nearest minutes don't add up, those nearest to a half go the other way" {
  expect share_out([3572, 697, 0, 236]) == [59, 12, 0, 4]
  expect share_out([20, 0, 25, 21]) == [0, 0, 1, 0]
  expect share_out([-20, 0, -25, -21]) == [0, 0, -1, 0]
  expect share_out([31, 32, 33, 34, 35]) == [0, 0, 1, 1, 1]
}

test "on a tie, the earlier part gets the minute" {
  expect share_out([0, 30, 30, 0]) == [0, 1, 0, 0]
  expect share_out([-30, 630]) == [0, 10]
  expect share_out([29, 29, 29, 29, 29]) == [1, 1, 0, 0, 0]
}

// Steps of 10 seconds give many ties, halves and whole minutes.
test "no other way of rounding that adds up is closer" (a: i16, b: i16, c: i16, d: i16, e: i16) {
  step = each(1, 10)
  parts = [a, b, c, d, e][..each(4, 5)].map(it => Int(it) * step)
  expect share_out(parts) == true_minutes(parts)
}
