// Compares a shift with its plan, to say why the ship left late.
import ./account { Account }
import ./causes { Cause, Charge }
import ./legs
import ./shift { Shift }
import ./span { Span }

// The plan, in seconds.
pub const travel_each_box = 93
pub const wait_each_box = 6
pub const break_each_shift = 1200

// This gives the README's plan apart from the code's, so that a slip there is caught.
spec fn planned_for(cause: Cause, shift: Shift, boxes_booked: Size) -> Int {
  counted = min(complete_loads_and_unloads(shift), boxes_booked)
  match cause {
    :travel => 93 * counted
    :unknown => 93 * (boxes_booked - counted)
    :trucks => 6 * boxes_booked
    :stoppages => 20 * 60
    :reshuffles => 0
  }
}

spec fn complete_loads_and_unloads(shift: Shift) -> Int {
  shift.legs.count(leg => leg.kind == :load or leg.kind == :unload)
}

spec fn lost_to(cause: Cause, seconds: [Charge]) -> Int { seconds.count(it => it.cause() == cause) }

// The second of the shift at which the last box should have been aboard.
pub fn due(boxes_booked: Size) -> Int {
  claim result == (93 + 6) * boxes_booked + 20 * 60

  (travel_each_box + wait_each_box) * boxes_booked + break_each_shift
}

// The boxes that were booked, by whether there's a complete load or unload to show for them.
pub data Boxes { heard: Size, others: Size }

pub fn count_boxes(shift: Shift, boxes_booked: Size) -> Boxes {
  claim result.heard == min(complete_loads_and_unloads(shift), boxes_booked)
  claim result.heard + result.others == boxes_booked

  heard = min(shift.legs.count(leg => leg.kind is :load | :unload), boxes_booked)
  Boxes { heard, others: boxes_booked - heard }
}

fn allowance(cause: Cause, boxes: Boxes) -> Int {
  match cause {
    :trucks => wait_each_box * (boxes.heard + boxes.others)
    :reshuffles => 0
    :stoppages => break_each_shift
    :travel => travel_each_box * boxes.heard
    :unknown => travel_each_box * boxes.others
  }
}

pub data Overrun { cause: Cause, planned: Int, actual: Int }

// This is negative if the cause took less time than the plan allowed.
pub fn Overrun.seconds(self) -> Int {
  claim @planned + result == @actual

  @actual - @planned
}

// The result has each cause, with the one that cost the most first.
pub fn overruns(account: Account, boxes_booked: Size) -> List<Overrun> {
  spec shift = account.shift
  claim is_permutation(result.map(overrun => overrun.cause), Cause.all)
  claim every overrun in result {
    overrun.actual == lost_to(overrun.cause, account.charges)
      and overrun.planned == planned_for(overrun.cause, shift, boxes_booked)
  }

  // The driver is allowed no time for a move that wasn't heard whole, and a box that wasn't booked
  // takes none from any card.
  claim every overrun in result {
    overrun.planned >= 0
      and if overrun.cause == :travel {
        overrun.planned
          <= 93 * shift.legs.count(leg => legs.is_seen_whole(shift.log, leg.span, true))
      }
  }

  claim every i in 1..result.size { result[i - 1].seconds() >= result[i].seconds() }

  // Together they explain the whole delay, to the second.
  claim result.sum(overrun => overrun.actual - overrun.planned)
    == shift.log.size - due(boxes_booked)

  boxes = count_boxes(account.shift, boxes_booked)
  var found = Cause.all.map(cause => Overrun { cause, planned: allowance(cause, boxes), actual: 0 })
  for done, charge in account.charges {
    invariant found.sum(overrun => overrun.actual - overrun.planned) == done - due(boxes_booked)
    invariant every overrun in found {
      overrun.actual == lost_to(overrun.cause, account.charges[..done])
    }

    found[Int(charge.cause())].actual += 1
  }

  found.sorted_by(overrun => -overrun.seconds())
}

// The half hour with the most of a cause's seconds, whether or not the plan allowed for them.
pub fn worst_half_hour(account: Account, cause: Cause) -> Span {
  claim is_worst_stretch(result, account.charges, cause, 30 * 60)

  worst_stretch(account.charges, cause, 1800)
}

spec fn lost_in_both(account: Account, cause: Cause, one: Span, other: Span) -> Int {
  (from, to) = (max(one.from, other.from), min(one.to, other.to))
  if from < to <= account.charges.size { lost_to(cause, account.charges[from..to]) } else { 0 }
}

// The position of the leg that lost the most to a cause within a stretch, or failing that, of the
// one nearest to its middle.
pub fn worst_leg(account: Account, cause: Cause, stretch: Span) -> Size {
  claim result < account.shift.legs.size
  claim every leg in account.shift.legs {
    lost_in_both(account, cause, leg.span, stretch)
      <= lost_in_both(account, cause, account.shift.legs[result].span, stretch)
  }

  var worst = account.shift.leg_nearest(stretch.middle()), most = 0
  for index, leg in account.shift.legs {
    invariant worst < account.shift.legs.size
    invariant 0 <= most <= lost_in_both(account, cause, account.shift.legs[worst].span, stretch)
    invariant every earlier in account.shift.legs[..index] {
      lost_in_both(account, cause, earlier.span, stretch) <= most
    }

    if not leg.span.overlaps(stretch) { continue }
    inside = account.charges[max(leg.span.from, stretch.from)..min(leg.span.to, stretch.to)]
    lost = inside.count(it => it.cause() == cause)
    if lost > most { (worst, most) = (index, lost) }
  }

  worst
}

// It's as long as was asked for, if the shift is, and no other stretch of that length lost more.
spec fn is_worst_stretch(stretch: Span, seconds: [Charge], cause: Cause, length: Int) -> Bool {
  stretch.to <= seconds.size
    and stretch.seconds() == min(length, seconds.size)
    and every from in 0..=seconds.size - stretch.seconds() {
      lost_to(cause, seconds[from..from + stretch.seconds()])
        <= lost_to(cause, seconds[stretch.from..stretch.to])
    }
}

// The span of this length that lost the most to a cause. A short loss fits in many such spans, so
// this takes the middle one of the first that tie, which shows what led up to it and what followed.
fn worst_stretch(seconds: [Charge], cause: Cause, length: Size) -> Span {
  claim is_worst_stretch(result, seconds, cause, length)

  if seconds.size <= length { return Span { from: 0, to: seconds.size } }
  var lost = seconds[..length].count(it => it.cause() == cause)
  var most = lost, first_best = 0, last_best = 0
  for from in 1..seconds.size - length + 1 {
    invariant lost == lost_to(cause, seconds[from - 1..from - 1 + length])
    invariant 0 <= first_best <= last_best < from
    invariant every start in 0..from { lost_to(cause, seconds[start..start + length]) <= most }
    invariant every start in first_best..=last_best {
      lost_to(cause, seconds[start..start + length]) == most
    }

    if seconds[from - 1].cause() == cause { lost -= 1 }
    if seconds[from + length - 1].cause() == cause { lost += 1 }
    if lost > most {
      (most, first_best, last_best) = (lost, from, from)
    } else if lost == most and last_best == from - 1 {
      last_best = from
    }
  }

  start = (first_best + last_best) / 2
  Span { from: start, to: start + length }
}
