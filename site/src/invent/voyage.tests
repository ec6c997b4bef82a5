import ../rules/activities { Activity }
import ../rules/shift { Shift }
import ../rules/span { Span }
import ./truth { true_activities, true_causes, true_kind, was_heard_whole }

test "the complete moves found in the signals are just the lifts that were heard whole" {
  voyage = invent(each(1, 2, 3, 4, 5, 6, 999_999))
  found = Shift(voyage.log).legs.filter(leg => leg.kind.is_move and leg.kind.is_complete)
  heard = voyage.lifts.filter(lift => was_heard_whole(voyage, lift))
  expect found.map(leg => (leg.span, leg.kind)) == heard.map(lift => (lift.span, true_kind(lift)))
  expect 120 < heard.size < voyage.lifts.size
}

test "on any ship, each second's activity is what the crane was really doing" (number: ShipNumber) {
  set_time_limit(2m)
  voyage = invent(number)
  found = Shift(voyage.log).activities
  for second, activity in true_activities(voyage) {
    expect (second, found[second]) == (second, activity)
  }
}

test "on any ship, each second is on the card of what it was really spent on" (number: ShipNumber) {
  set_time_limit(2m)
  voyage = invent(number)
  found = Shift(voyage.log).charges.map(charge => charge.cause())
  for second, cause in true_causes(voyage) { expect (second, found[second]) == (second, cause) }
}

test "no move, even an incomplete one, joins two boxes" {
  voyage = invent(each(1..=6))
  for leg in Shift(voyage.log).legs {
    if leg.kind.is_move {
      expect voyage.lifts.count(lift => lift.span.overlaps(leg.span)) == 1
    }
  }
}

test "the hook is never said to wait while it's landed on a truck" {
  shift = Shift(invent(each(1..=3)).log)
  for second, activity in shift.activities {
    if activity == :waiting_for_truck { expect shift.log[second]?.hoist == 810 }
  }
}

// The hook hangs over a lane for the 29 seconds from 00:48:08, and the middle 11 of them are lost.
test "a wait for a truck is still a wait if the radio drops out in the middle of it" {
  (heard, lost) = (List.filled(9, Activity.waiting_for_truck), List.filled(11, Activity.no_signal))
  expect Shift(invent(35).log).activities[10088..10117] == heard + lost + heard
}

test "a box leaves the bay when it's gripped, and is in the bay once it's released" {
  voyage = invent(2)
  lift = voyage.lifts.first_where(it => true_kind(it) == :reshuffle) else panic("none was made")
  Span { from, to } = lift.span
  before = boxes_aboard(voyage, from - 1)
  expect [from, to - 1, to].map(second => before - boxes_aboard(voyage, second)) == [1, 1, 0]
  expect voyage.paint_on_hook(from) == lift.job.paint and voyage.paint_on_hook(to) is none
}

fn boxes_aboard(voyage: Voyage, second: Int) -> Int {
  voyage.bay_at(second).stacks.sum(stack => stack.size)
}

test "a number always gives the same ship" {
  expect invent(7) == invent(7) and invent(7).log != invent(8).log
}
