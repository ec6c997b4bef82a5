import ../invent/truth { true_kind, was_heard_whole }
import ../invent/voyage
import ./shift { Shift }
import ./sketch { log_of }

fn legs_of(sketch: Str) -> Text {
  cut(log_of(sketch)).map(leg => "{leg.kind.name} {leg.span.from}-{leg.span.to}").join(", ")
}

fn moves_of(sketch: Str) -> Text {
  moves = cut(log_of(sketch)).filter(leg => leg.kind.is_move)
  moves.map(leg => "{leg.kind.name} {leg.span.from}-{leg.span.to}").join(", ")
}

test "a move is classified by where it began and ended, whatever it passed over" {
  expect moves_of("qQQSs") == "load 1-4"
  expect moves_of("sSSQq") == "unload 1-4"
  expect moves_of("sSQSs") == "reshuffle 1-4"
  expect moves_of("qQSQq") == "quay_shift 1-4"
}

test "the hook swings empty from each release to the next grip" {
  expect legs_of("qQSssqQSs")
    == "incomplete_swing 0-1, load 1-3, empty_swing 3-6, load 6-8, incomplete_swing 8-9"
}

test "a grip of one second is a move, and so is one that follows at once" {
  expect moves_of("sSsSs") == "reshuffle 1-2, reshuffle 3-4"
}

test "a move is incomplete if its grip, its release or anything between them is missing" {
  expect moves_of("q.QSs") == "incomplete_move 2-4"
  expect moves_of("qQS.s") == "incomplete_move 1-3"
  expect moves_of("qQ.Ss") == "incomplete_move 1-4"
  expect moves_of("QSsqQS") == "incomplete_move 0-2, incomplete_move 4-6"
}

test "a gap in an empty swing spoils that swing, and not the moves beside it" {
  expect legs_of("qQSs.qQSs")
    == "incomplete_swing 0-1, load 1-3, incomplete_swing 3-6, load 6-8, incomplete_swing 8-9"
}

test "after a long gap, the box on the hook may be another one" {
  expect moves_of("qQ{".".repeat(12)}Ss") == "incomplete_move 1-15"
  expect moves_of("qQ{".".repeat(13)}Ss") == "incomplete_move 1-2, incomplete_move 15-16"
}

test "a log with no signals has no legs" { expect legs_of("") == "" and legs_of("....") == "" }

test "a long gap parts two swings too, and is in no leg" {
  expect legs_of("Qq{".".repeat(12)}sS")
    == "incomplete_move 0-1, incomplete_swing 1-15, incomplete_move 15-16"
  expect legs_of("Qq{".".repeat(13)}sS")
    == "incomplete_move 0-1, incomplete_swing 1-2, incomplete_swing 15-16, incomplete_move 16-17"
}

test "two brief gaps in one move aren't added together" {
  expect moves_of("qQ{".".repeat(12)}S{".".repeat(12)}Ss") == "incomplete_move 1-28"
}

test "the complete moves found in the signals are just the lifts that were heard whole" {
  voyage = voyage.invent(each(1, 2, 3, 4, 5, 6, 999_999))
  found = Shift(voyage.log).legs.filter(leg => leg.kind.is_move and leg.kind.is_complete)
  heard = voyage.lifts.filter(lift => was_heard_whole(voyage, lift))
  expect found.map(leg => (leg.span, leg.kind)) == heard.map(lift => (lift.span, true_kind(lift)))
  expect 120 < heard.size < voyage.lifts.size
}

test "no move, even an incomplete one, joins two boxes" {
  voyage = voyage.invent(each(1..=6))
  for leg in Shift(voyage.log).legs {
    if leg.kind.is_move {
      expect voyage.lifts.count(lift => lift.span.overlaps(leg.span)) == 1
    }
  }
}
