// Adds up the time and the moves between two cursors.
import ./activities { Activity, is_truck_wait }
import ./legs { Kind, Leg }
import ./shift { Shift }
import ./span { Span }

pub data Share { activity: Activity, seconds: Int }

// The result has a share for each activity, even one that took no time.
pub fn time_spent(seconds: [Activity]) -> List<Share> {
  claim result.map(share => share.activity) == Activity.all
  claim every share in result { share.seconds == seconds.count(it => it == share.activity) }

  // No second is left out, and none is counted twice.
  claim result.sum(share => share.seconds) == seconds.size

  var shares = Activity.all.map(activity => Share { activity, seconds: 0 })
  for activity in seconds { shares[Int(activity)].seconds += 1 }
  shares
}

pub fn time_between(shift: Shift, cursors: Span) -> List<Share> {
  require cursors.to <= shift.log.size
  claim result.map(share => share.activity) == Activity.all
  claim every share in result {
    share.seconds == range_list(cursors.from, cursors.to)
      .count(second => shift.activities.get(second) == share.activity)
  }

  // The shares add up to the time between the cursors.
  claim result.sum(share => share.seconds) == cursors.seconds()

  time_spent(shift.activities[cursors.from..cursors.to])
}

pub fn seconds_waiting(shift: Shift, span: Span) -> Int {
  require span.to <= shift.log.size
  claim result == range_list(span.from, span.to).count(second => is_truck_wait(shift.log, second))

  shift.activities[span.from..span.to].count(activity => activity == :waiting_for_truck)
}

// A leg that a cursor cuts through isn't between the cursors, though some of its seconds are.
pub fn legs_between(shift: Shift, cursors: Span) -> List<Leg> {
  claim result
    == shift.legs.filter(leg => cursors.from <= leg.span.from and leg.span.to <= cursors.to)

  shift.legs.filter(leg => cursors.contains(leg.span))
}

// Where those legs are in the shift.
pub fn positions_between(shift: Shift, cursors: Span) -> List<Size> {
  claim every index in result { index < shift.legs.size }
  claim result.map(index => shift.legs[index]) == legs_between(shift, cursors)

  var positions = List<Size>()
  for index, leg in shift.legs {
    if cursors.contains(leg.span) { positions.push(index) }
  }

  positions
}

pub fn count_between(shift: Shift, cursors: Span, kind: Kind) -> Int {
  claim result == shift.legs.count(leg => leg.kind == kind and cursors.contains(leg.span))

  // The count that's shown beside an average is of the very legs that were averaged.
  claim if kind.is_complete { result == whole_legs(shift, cursors, kind).size }

  legs_between(shift, cursors).count(leg => leg.kind == kind)
}

// The leg has a second between the cursors, and another outside them.
spec fn is_cut(leg: Leg, cursors: Span) -> Bool {
  (any second in leg.span.from..leg.span.to { cursors.has(second) })
    and any second in leg.span.from..leg.span.to { not cursors.has(second) }
}

pub fn legs_cut_by(shift: Shift, cursors: Span) -> List<Leg> {
  claim result == shift.legs.filter(leg => is_cut(leg, cursors))

  // No leg that reaches between the cursors goes unmentioned, or is both counted and said to be
  // cut.
  claim every leg in shift.legs {
    if cursors.overlaps(leg.span) { result.has(leg) != legs_between(shift, cursors).has(leg) }
  }

  shift.legs.filter(leg => cursors.overlaps(leg.span) and not cursors.contains(leg.span))
}

// An average is taken over these: the legs of one kind, between the cursors, that aren't missing a
// single signal, or their grip, or their release.
spec fn whole_legs(shift: Shift, cursors: Span, kind: Kind) -> [Leg] {
  shift.legs.filter(leg => {
    leg.kind == kind
      and cursors.contains(leg.span)
      and legs.is_seen_whole(shift.log, leg.span, kind.is_move)
  })
}

fn legs_averaged(shift: Shift, cursors: Span, kind: Kind) -> List<Leg> {
  claim result == whole_legs(shift, cursors, kind)

  shift.legs.filter(leg => leg.kind == kind and cursors.contains(leg.span) and kind.is_complete)
}

// These are whole seconds for one leg. `waiting` is the part of `duration` spent on a truck.
pub data Average { duration: Int, waiting: Int }

pub fn average(shift: Shift, cursors: Span, kind: Kind) -> Average? {
  spec whole = whole_legs(shift, cursors, kind)
  claim (result is none) == whole.is_empty()
  claim if result is some(mean) {
    is_rounded_mean(mean.duration, whole.sum(leg => leg.span.seconds()), whole.size)
      and is_rounded_mean(
        mean.waiting,
        whole.sum(leg => seconds_waiting(shift, leg.span)),
        whole.size,
      )
  }

  averaged = legs_averaged(shift, cursors, kind)
  if averaged.is_empty() { return none }
  Average {
    duration: rounded_mean(averaged.sum(leg => leg.span.seconds()), averaged.size),
    waiting: rounded_mean(averaged.sum(leg => seconds_waiting(shift, leg.span)), averaged.size),
  }
}

spec fn is_rounded_mean(mean: Int, total: Int, count: Int) -> Bool {
  (2 * mean - 1) * count <= 2 * total < (2 * mean + 1) * count
}

fn rounded_mean(total: Int, count: Int) -> Int {
  require count > 0
  claim is_rounded_mean(result, total, count)

  (2 * total + count).floor_div(2 * count)
}

pub fn complete_moves(shift: Shift, cursors: Span) -> Int {
  claim result == shift.legs.count(
    leg => cursors.contains(leg.span) and legs.is_seen_whole(shift.log, leg.span, true)
  )

  shift.legs.count(leg => cursors.contains(leg.span) and leg.kind.is_move and leg.kind.is_complete)
}
