import ../invent/truth { true_causes }
import ../invent/voyage { ShipNumber }
import ./causes { Party }
import ./shift { Shift }
import ./sketch { log_of }

// The first letter of whoever answers for each second.
fn parties_of(sketch: Str) -> Text {
  Shift(log_of(sketch)).first_charges.map(charge => Text(charge.party().name[..1])).join("")
}

test "the ship answers for a reshuffle aboard and the swing to it, but not for truck to truck" {
  expect parties_of("ssSSsqQQqQSs") == "sssstttttttt"
}

test "on the way to a reshuffle, a truck wait is the terminal's, and a gap or a jam is nobody's" {
  expect parties_of("swwwwwwwwwws..sHHHHHHHHHHSs") == "sttttttttttsnnsnnnnnnnnnnst"
}

// The first letter of each second's card, with "c" for Crane travel. A "p" in the sketch stands for
// a stop of ten seconds, and so does a "z" in the result.
fn cards_of(sketch: Str) -> Text {
  charges = Shift(log_of(sketch.replace("p", "p".repeat(10)))).first_charges
  letters = charges.map(charge => Text("trzcn"[Int(charge.cause())..Int(charge.cause()) + 1]))
  letters.join("").replace("z".repeat(10), "z")
}

test "a trip to park before a reshuffle is crane travel, back to the last move or the start" {
  expect cards_of("sqpqsSSssSSs") == "cczccrrrrrrc"
  expect cards_of("ssSSsqpqQQq") == "rrrrcczcrrc"
  expect parties_of("sq{"p".repeat(10)}qsSSs") == "tt{"n".repeat(10)}ttsst"
}

test "a trip to park takes in the swings on both sides of a long gap, but not the lost seconds" {
  (gap, lost) = (".".repeat(13), "n".repeat(13))
  expect cards_of("sSSss{gap}qpq{gap}ssSSs") == "rrrcc{lost}czc{lost}ccrrc"
}

test "a trip to park before an incomplete move is still not known" {
  expect cards_of("sqpqsS.Ss") == "nnznnnnnc"
}

test "a pause of nine seconds behind the lanes is no trip to park, nor is a stop elsewhere" {
  expect parties_of("s{"p".repeat(9)}sSs") == "s".repeat(12) + "t"
  for (trolley, party) in [(-2201, Party.terminal), (-2200, :ship), (-599, :ship), (2000, :ship)] {
    stop = List.filled(10, some(Reading { trolley, hoist: 900, is_locked: false }))
    expect Shift(log_of("s") + stop + log_of("sSs")).first_charges[0].party() == party
  }
}

test "on any ship, each second is on the card of what it was really spent on" (number: ShipNumber) {
  set_time_limit(2m)
  voyage = voyage.invent(number)
  found = Shift(voyage.log).first_charges.map(charge => charge.cause())
  for second, cause in true_causes(voyage) { expect (second, found[second]) == (second, cause) }
}
