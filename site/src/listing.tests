import ./invent/voyage { ShipNumber }
import ./rules/sketch { log_of }

test "a row splits its leg into travel, waiting, standing and lost seconds" {
  shift = Shift(log_of("sHHHHHHHHHHHSQ..WWWWWWWWWWQqqQSs"))
  expect as_csv([entry(shift, 1), entry(shift, 3)]).lines()[1..] == [
    "Move 1,Incomplete move,Missing 2s on the way,22:00:01,26,3,10,11,2",
    "Move 2,Load,Lane 2 to Row 7,22:00:29,2,2,0,0,0",
  ]
}

test "on any ship, the rows that are parts of one real lift name each other" (number: ShipNumber) {
  set_time_limit(2m)
  voyage = voyage.invent(number)
  moves = entries(Shift(voyage.log)).filter(row => row.name.starts_with("Move"))
  for lift in voyage.lifts {
    parts =
      moves.filter(row => lift.span.overlaps(Span { from: row.began, to: row.began + row.seconds }))
    for i in 1..parts.size {
      expect parts[i - 1].route.contains(parts[i].name)
      expect parts[i].route.contains(parts[i - 1].name)
    }
  }
}
