import ./rules/sketch { log_of }

fn captions_of(sketch: Str) -> List<Text> {
  log = log_of(sketch)
  all = legs.cut(log)
  List.filled_by(all.size, i => "{name(all, i)}: {route(log, all[i])}")
}

test "a complete leg is described by its ends, and an incomplete one by what it lacks" {
  expect captions_of("qQSsqQ..Sq.QS.") == [
    "Swing 1: Missing its start",
    "Move 1: Lane 2 → Row 7",
    "Swing 2: Row 7 → Lane 2",
    "Move 2: Missing 2s on the way",
    "Swing 3: Missing its end",
    "Move 3: Missing its grip and its release",
  ]
}
