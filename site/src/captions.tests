import ./rules/sketch { log_of }

fn captions_of(sketch: Str) -> List<Text> {
  log = log_of(sketch)
  all = legs.cut(log)
  List.filled_by(all.size, i => "{name(all, i)}: {route(log, all, i)}")
}

test "a complete leg is described by its ends, and an incomplete one by what it lacks" {
  expect captions_of("qQSsqQ..Sq.QS.") == [
    "Swing 1: Missing its start",
    "Move 1: Lane 2 → Row 7",
    "Swing 2: Row 7 → Lane 2",
    "Move 2: Missing 2s on the way",
    "Swing 3: Missing its end",
    "Move 3: Missing its grip and its release",
  ]
}

test "the legs on each side of a long gap name each other, if the lock was the same" {
  gap = ".".repeat(13)
  expect captions_of("qQ{gap}S{gap}S{gap}s{gap}q") == [
    "Swing 1: Missing its start",
    "Move 1: Missing its release (may be the same as Move 2)",
    "Move 2: Missing its grip and its release (may be the same as Move 1 or Move 3)",
    "Move 3: Missing its grip and its release (may be the same as Move 2)",
    "Swing 2: Missing its start and its end (may be the same as Swing 3)",
    "Swing 3: Missing its start and its end (may be the same as Swing 2)",
  ]
}

test "a stop is only said to be in a lane if it's over the lanes" {
  places = [-2201, -2200, -600, -599, 0, 1].map(trolley => stopping_place(Reading {
    trolley,
    hoist: 900,
    is_locked: false,
  }))

  expect places == ["Behind the lanes", "Lane 3", "Lane 1", "Quay's edge", "Quay's edge", "Row 1"]
}
