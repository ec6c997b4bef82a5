import ../invent/truth { true_stops }
import ../invent/voyage { ShipNumber }
import ./shift { Shift }
import ./sketch { log_of }

// Each stop's first second, and its time.
fn stops_of(sketch: Str) -> List<(Int, Int)> {
  Shift(log_of(sketch)).stops.map(stop => (Int(stop.span.from), stop.seconds))
}

test "a stay of ten seconds is a stop, and one of nine is not" {
  expect stops_of("qwwwwwwwwwwq") == [(1, 10)]
  expect stops_of(each("qwwwwwwwwwq", "", "....")).is_empty()
}

test "a grip or a release doesn't part a stop" { expect stops_of("shhhhHHHHhhhhs") == [(1, 12)] }

test "a gap of 12 seconds doesn't part a stop or add to its time, and one of 13 parts it" {
  stay = "p".repeat(10)
  expect stops_of("{stay}{".".repeat(12)}{stay}") == [(0, 20)]
  expect stops_of("{stay}{".".repeat(13)}{stay}") == [(0, 10), (23, 10)]
}

test "two places make two stops, and so does leaving one for a second" {
  expect stops_of("pppppppppphhhhhhhhhh") == [(0, 10), (10, 10)]
  expect stops_of("wwwwwwwwwwqwwwwwwwwww") == [(0, 10), (11, 10)]
}

test "a lone second between two gaps holds a stop together, but doesn't count or begin it" {
  expect stops_of("ww..........w..........ww") == [(0, 4)]
  expect stops_of("qw.....wwwwwq") == [(7, 5)]
}

test "the longest stop is first, and then the earlier of two that tie" {
  expect longest_first(Shift(log_of("pppppppppphhhhhhhhhhhwwwwwwwwww")).stops) == [1, 0, 2]
}

test "on any ship, the stops are those of the plain model" (number: ShipNumber) {
  set_time_limit(2m)
  voyage = voyage.invent(number)
  expect Shift(voyage.log).stops.map(stop => (Int(stop.span.from), stop.seconds))
    == true_stops(voyage).map(seconds => (seconds[0], Int(seconds.size)))
}
