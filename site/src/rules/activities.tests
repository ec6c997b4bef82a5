import ../invent/truth { true_activities }
import ../invent/voyage { ShipNumber }
import ./shift { Shift }
import ./sketch { log_of }

table letter_of(activity: Activity) -> Str {
  :loading               => "L"
  :unloading             => "U"
  :reshuffling           => "R"
  :shifting_on_quay      => "Q"
  :swinging_empty        => "e"
  :waiting_for_truck     => "t"
  :standing_still        => "z"
  :carrying_unclassified => "?"
  :no_signal             => "."
}

fn letters_of(log: [Reading?]) -> Text {
  Shift(log.list()).activities.map(activity => Text(letter_of(activity))).join("")
}

fn activities_of(sketch: Str) -> Text { letters_of(log_of(sketch)) }

test "travel takes its activity from its leg" {
  expect activities_of("qQSsSSsSQqQQq.QSs") == "eLLeRReUUeQQe.??e"
}

test "ten seconds over the lanes is a wait for a truck, with or without a box, and nine is not" {
  expect activities_of("sSWWWWWWWWWWQq") == "eUttttttttttUe"
  expect activities_of("swwwwwwwwwwQSs") == "ettttttttttLLe"
  expect activities_of("sSWWWWWWWWWQq") == "eUUUUUUUUUUUe"
}

test "a hook that stands anywhere else isn't waiting for a truck" {
  expect activities_of("qQHHHHHHHHHHSs") == "eLzzzzzzzzzzLe"
  expect activities_of("qppppppppppq") == "ezzzzzzzzzze"
}

test "the lanes' edges are part of the lanes" {
  for (trolley, letter) in [(-2201, "z"), (-2200, "t"), (-600, "t"), (-599, "z")] {
    log = List.filled(10, some(Reading { trolley, hoist: 900, is_locked: false }))
    expect letters_of(log) == letter.repeat(10)
  }
}

test "a trolley that runs at one height is traveling" {
  log = List.filled_by(12, n => some(Reading { trolley: -900 - n, hoist: 900, is_locked: false }))
  expect letters_of(log) == "e".repeat(12)
}

test "seconds that weren't heard are never guessed to be a wait" {
  expect activities_of("wwwwwwwwww..wwwww") == "tttttttttt..ttttt"
}

test "a standstill goes on through a gap of 12 seconds, and not through one of 13" {
  (brief, long) = (".".repeat(12), ".".repeat(13))
  expect activities_of("ww{brief}ww") == "tt{brief}tt"
  expect activities_of("hh{brief}hh") == "zz{brief}zz"
  expect activities_of("ww{long}ww") == "ee{long}ee"
}

test "a gap makes no standstill of a short pause, of two pauses, or of a hook that's passing" {
  expect activities_of("qww.....wwq") == "eee.....eee"
  expect activities_of("qww......wwq") == "ett......tte"
  expect activities_of("www........hhh") == "eee........eee"
  expect activities_of("qw..........wq") == "ee..........ee"
}

test "a wait that was seen counts, even in an incomplete move" {
  expect activities_of(".SWWWWWWWWWWQq") == ".?tttttttttt?e"
}

test "a standstill goes on through a grip, and is shared between the swing and the move" {
  expect activities_of("swwwwwWWWWWQSs") == "ettttttttttLLe"
}

// The hook hangs over a lane for the 29 seconds from 00:48:08, and the middle 11 of them are lost.
test "a wait for a truck is still a wait if the radio drops out in the middle of it" {
  (heard, lost) = (List.filled(9, Activity.waiting_for_truck), List.filled(11, Activity.no_signal))
  expect Shift(voyage.invent(35).log).activities[10088..10117] == heard + lost + heard
}

test "the hook is never said to wait while it's landed on a truck" {
  shift = Shift(voyage.invent(each(1..=3)).log)
  for second, activity in shift.activities {
    if activity == :waiting_for_truck { expect shift.log[second]?.hoist == 810 }
  }
}

test "on any ship, each second's activity is what the crane was really doing" (number: ShipNumber) {
  set_time_limit(2m)
  voyage = voyage.invent(number)
  found = Shift(voyage.log).activities
  for second, activity in true_activities(voyage) {
    expect (second, found[second]) == (second, activity)
  }
}
