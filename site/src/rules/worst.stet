// Finds where a card leads: the half hour, and the leg in it, with the most of the card's seconds.
import ./account { Account }
import ./causes { Cause, Charge, seconds_on }
import ./span { Span }

// The half hour with the most of a cause's seconds, whether or not the plan allowed for them.
pub fn half_hour(account: Account, cause: Cause) -> Span {
  claim is_worst_stretch(result, account.charges, cause, 30 * 60)

  worst_stretch(account.charges, cause, 1800)
}

// The cause's seconds that are in both spans.
spec fn seconds_in_both(account: Account, cause: Cause, one: Span, other: Span) -> Int {
  (from, to) = (max(one.from, other.from), min(one.to, other.to))
  if from < to <= account.charges.size { seconds_on(cause, account.charges[from..to]) } else { 0 }
}

// The position of the leg with the most of a cause's seconds within a stretch, or failing that, of
// the one nearest to its middle.
pub fn leg_in(account: Account, cause: Cause, stretch: Span) -> Size {
  claim result < account.shift.legs.size
  claim every leg in account.shift.legs {
    seconds_in_both(account, cause, leg.span, stretch)
      <= seconds_in_both(account, cause, account.shift.legs[result].span, stretch)
  }

  var worst = account.shift.leg_nearest(stretch.middle()), most = 0
  for index, leg in account.shift.legs {
    invariant worst < account.shift.legs.size
    invariant 0 <= most <= seconds_in_both(account, cause, account.shift.legs[worst].span, stretch)
    invariant every earlier in account.shift.legs[..index] {
      seconds_in_both(account, cause, earlier.span, stretch) <= most
    }

    if not leg.span.overlaps(stretch) { continue }
    inside = account.charges[max(leg.span.from, stretch.from)..min(leg.span.to, stretch.to)]
    count = inside.count(it => it.cause() == cause)
    if count > most { (worst, most) = (index, count) }
  }

  worst
}

// It's as long as was asked for, if the shift is, and no other stretch of that length has more of
// the cause's seconds.
spec fn is_worst_stretch(stretch: Span, seconds: [Charge], cause: Cause, length: Int) -> Bool {
  stretch.to <= seconds.size
    and stretch.seconds() == min(length, seconds.size)
    and every from in 0..=seconds.size - stretch.seconds() {
      seconds_on(cause, seconds[from..from + stretch.seconds()])
        <= seconds_on(cause, seconds[stretch.from..stretch.to])
    }
}

// The span of this length with the most of a cause's seconds. A short run of them fits in many such
// spans, so this takes the middle one of the first that tie, which shows what led up to the run and
// what followed.
fn worst_stretch(seconds: [Charge], cause: Cause, length: Size) -> Span {
  claim is_worst_stretch(result, seconds, cause, length)

  if seconds.size <= length { return Span { from: 0, to: seconds.size } }
  var count = seconds[..length].count(it => it.cause() == cause)
  var most = count, first_best = 0, last_best = 0
  for from in 1..seconds.size - length + 1 {
    invariant count == seconds_on(cause, seconds[from - 1..from - 1 + length])
    invariant 0 <= first_best <= last_best < from
    invariant every start in 0..from { seconds_on(cause, seconds[start..start + length]) <= most }
    invariant every start in first_best..=last_best {
      seconds_on(cause, seconds[start..start + length]) == most
    }

    if seconds[from - 1].cause() == cause { count -= 1 }
    if seconds[from + length - 1].cause() == cause { count += 1 }
    if count > most {
      (most, first_best, last_best) = (count, from, from)
    } else if count == most and last_best == from - 1 {
      last_best = from
    }
  }

  start = (first_best + last_best) / 2
  Span { from: start, to: start + length }
}
