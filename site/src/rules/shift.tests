import ./causes { Party }
import ./sketch { log_of }

table letter_of(activity: Activity) -> Str {
  :loading               => "L"
  :unloading             => "U"
  :reshuffling           => "R"
  :shifting_on_quay      => "Q"
  :swinging_empty        => "e"
  :waiting_for_truck     => "t"
  :standing_still        => "z"
  :carrying_unclassified => "?"
  :no_signal             => "."
}

fn letters_of(log: [Reading?]) -> Text {
  Shift(log.list()).activities.map(activity => Text(letter_of(activity))).join("")
}

fn activities_of(sketch: Str) -> Text { letters_of(log_of(sketch)) }

test "travel takes its activity from its leg" {
  expect activities_of("qQSsSSsSQqQQq.QSs") == "eLLeRReUUeQQe.??e"
}

test "ten seconds over the lanes is a wait for a truck, with or without a box, and nine is not" {
  expect activities_of("sSWWWWWWWWWWQq") == "eUttttttttttUe"
  expect activities_of("swwwwwwwwwwQSs") == "ettttttttttLLe"
  expect activities_of("sSWWWWWWWWWQq") == "eUUUUUUUUUUUe"
}

test "a hook that stands anywhere else isn't waiting for a truck" {
  expect activities_of("qQHHHHHHHHHHSs") == "eLzzzzzzzzzzLe"
  expect activities_of("qppppppppppq") == "ezzzzzzzzzze"
}

test "the lanes' edges are part of the lanes" {
  for (trolley, letter) in [(-2201, "z"), (-2200, "t"), (-600, "t"), (-599, "z")] {
    log = List.filled(10, some(Reading { trolley, hoist: 900, is_locked: false }))
    expect letters_of(log) == letter.repeat(10)
  }
}

test "a trolley that runs at one height is traveling" {
  log = List.filled_by(12, n => some(Reading { trolley: -900 - n, hoist: 900, is_locked: false }))
  expect letters_of(log) == "e".repeat(12)
}

test "seconds that weren't heard are never guessed to be a wait" {
  expect activities_of("wwwwwwwwww..wwwww") == "tttttttttt..ttttt"
}

test "a standstill goes on through a gap of 12 seconds, and not through one of 13" {
  (brief, long) = (".".repeat(12), ".".repeat(13))
  expect activities_of("ww{brief}ww") == "tt{brief}tt"
  expect activities_of("hh{brief}hh") == "zz{brief}zz"
  expect activities_of("ww{long}ww") == "ee{long}ee"
}

test "a gap makes no standstill of a short pause, of two pauses, or of a hook that's passing" {
  expect activities_of("qww.....wwq") == "eee.....eee"
  expect activities_of("qww......wwq") == "ett......tte"
  expect activities_of("www........hhh") == "eee........eee"
  expect activities_of("qw..........wq") == "ee..........ee"
}

test "a wait that was seen counts, even in an incomplete move" {
  expect activities_of(".SWWWWWWWWWWQq") == ".?tttttttttt?e"
}

test "a second in a gap belongs with the nearer leg" {
  shift = Shift(log_of("qqQQ....ss"))
  expect [-5, 1, 2, 3, 5, 6, 8, 99].map(second => shift.leg_nearest(second))
    == [0, 0, 1, 1, 1, 2, 2, 2]
}

test "a standstill goes on through a grip, and is shared between the swing and the move" {
  expect activities_of("swwwwwWWWWWQSs") == "ettttttttttLLe"
}

// The first letter of whoever answers for each second.
fn parties_of(sketch: Str) -> Text {
  Shift(log_of(sketch)).charges.map(charge => Text(charge.party().name[..1])).join("")
}

test "the ship answers for a reshuffle aboard and the swing to it, but not for truck to truck" {
  expect parties_of("ssSSsqQQqQSs") == "sssstttttttt"
}

test "on the way to a reshuffle, a truck wait is the terminal's, and a gap or a jam is nobody's" {
  expect parties_of("swwwwwwwwwws..sHHHHHHHHHHSs") == "sttttttttttsnnsnnnnnnnnnnst"
}

// The first letter of each second's card, with "c" for Crane travel. A "p" in the sketch stands for
// a stop of ten seconds, and so does a "z" in the result.
fn cards_of(sketch: Str) -> Text {
  charges = Shift(log_of(sketch.replace("p", "p".repeat(10)))).charges
  letters = charges.map(charge => Text("trzcn"[Int(charge.cause())..Int(charge.cause()) + 1]))
  letters.join("").replace("z".repeat(10), "z")
}

test "a trip to park before a reshuffle is crane travel, back to the last move or the start" {
  expect cards_of("sqpqsSSssSSs") == "cczccrrrrrrc"
  expect cards_of("ssSSsqpqQQq") == "rrrrcczcrrc"
  expect parties_of("sq{"p".repeat(10)}qsSSs") == "tt{"n".repeat(10)}ttsst"
}

test "a trip to park takes in the swings on both sides of a long gap, but not the lost seconds" {
  (gap, lost) = (".".repeat(13), "n".repeat(13))
  expect cards_of("sSSss{gap}qpq{gap}ssSSs") == "rrrcc{lost}czc{lost}ccrrc"
}

test "a trip to park before an incomplete move is still not known" {
  expect cards_of("sqpqsS.Ss") == "nnznnnnnc"
}

test "a pause of nine seconds behind the lanes is no trip to park, nor is a stop elsewhere" {
  expect parties_of("s{"p".repeat(9)}sSs") == "s".repeat(12) + "t"
  for (trolley, party) in [(-2201, Party.terminal), (-2200, :ship), (-599, :ship), (2000, :ship)] {
    stop = List.filled(10, some(Reading { trolley, hoist: 900, is_locked: false }))
    expect Shift(log_of("s") + stop + log_of("sSs")).charges[0].party() == party
  }
}
