// Cuts a log into legs. A leg is either a move, from a grip to its release, or the empty swing from
// a release to the next grip.
import ./signals { Reading, Side, lock_is, reading_at }
import ./span { Span }

// No crane can set one box down and grip another in this many seconds. So if the lock is the same
// on both sides of so short a gap, the same leg is still going on.
pub const longest_bridged_gap = 12

pub table Kind     | is_move: Bool | is_complete: Bool {
  load             | true          | true
  unload           | true          | true
  reshuffle        | true          | true
  quay_shift       | true          | true
  incomplete_move  | true          | false
  empty_swing      | false         | true
  incomplete_swing | false         | false
}

pub data Leg { span: Span, kind: Kind }

// A stretch in which the lock was never seen to change.
data Hold { span: Span, is_locked: Bool }

table kind_of_move(gripped: Side, released: Side) -> Kind {
  :quay | :ship => :load
  :ship | :quay => :unload
  :ship | :ship => :reshuffle
  :quay | :quay => :quay_shift
}

// The lock was seen to change at both ends of the span, and was seen not to at each second between.
pub spec fn is_seen_whole(log: [Reading?], span: Span, is_locked: Bool) -> Bool {
  span.from < span.to
    and lock_is(log, span.from - 1, not is_locked)
    and lock_is(log, span.to, not is_locked)
    and every second in span.from..span.to { lock_is(log, second, is_locked) }
}

spec fn is_heard(log: [Reading?], second: Int) -> Bool { reading_at(log, second) is not none }

// More than 12 seconds in a row were lost.
spec fn has_long_gap(log: [Reading?], span: Span) -> Bool {
  any start in span.from..span.to - 12 {
    every second in start..=start + 12 { not is_heard(log, second) }
  }
}

spec fn is_over_ship(log: [Reading?], second: Int) -> Bool {
  reading_at(log, second) is some(reading) and reading.trolley > 0
}

spec fn is_named_for_its_ends(log: [Reading?], leg: Leg) -> Bool {
  (began_aboard, ended_aboard) = (is_over_ship(log, leg.span.from), is_over_ship(log, leg.span.to))
  match leg.kind {
    :load => not began_aboard and ended_aboard
    :unload => began_aboard and not ended_aboard
    :reshuffle => began_aboard and ended_aboard
    :quay_shift => not began_aboard and not ended_aboard
    else => true
  }
}

// No second is in two legs.
pub spec fn are_in_order(log: [Reading?], legs: [Leg]) -> Bool {
  (every leg in legs { leg.span.from < leg.span.to <= log.size }) and every later in 0..legs.size {
    every earlier in 0..later { legs[earlier].span.to <= legs[later].span.from }
  }
}

// Each second that was heard is in a leg, which is a move just if a box was on the hook.
pub spec fn cover_what_was_heard(log: [Reading?], legs: [Leg]) -> Bool {
  (every second in 0..log.size {
    log[second] is none or any leg in legs { leg.span.has(second) }
  })
    and every leg in legs {
      every second in leg.span.from..leg.span.to { not lock_is(log, second, not leg.kind.is_move) }
    }
}

// A grip and its release make a move, and a release and the next grip make a swing.
pub spec fn include_all_seen_whole(log: [Reading?], legs: [Leg]) -> Bool {
  every span: Span, is_locked: Bool {
    if is_seen_whole(log, span, is_locked) {
      any leg in legs { leg.span == span and leg.kind.is_move == is_locked }
    }
  }
}

// Even if the rest of a move was lost, a grip that was seen begins one, and a release ends one.
pub spec fn include_each_grip_and_release(log: [Reading?], legs: [Leg]) -> Bool {
  (every second in 1..log.size {
    if lock_is(log, second - 1, false) and lock_is(log, second, true) {
      any leg in legs { leg.kind.is_move and leg.span.from == second }
    }
  })
    and every second in 1..log.size {
      if lock_is(log, second - 1, true) and lock_is(log, second, false) {
        any leg in legs { leg.kind.is_move and leg.span.to == second }
      }
    }
}

// A leg is complete just if all of it was seen, and then its ends give it its kind.
pub spec fn are_classified(log: [Reading?], legs: [Leg]) -> Bool {
  every leg in legs {
    leg.kind.is_complete == is_seen_whole(log, leg.span, leg.kind.is_move)
      and is_named_for_its_ends(log, leg)
  }
}

// No leg is made up of lost seconds: each was heard in its first second, and in its last.
pub spec fn are_heard_at_both_ends(log: [Reading?], legs: [Leg]) -> Bool {
  every leg in legs {
    is_heard(log, leg.span.from) and is_heard(log, leg.span.to - 1)
  }
}

// A gap of up to 12 seconds never turns one leg into two. After a longer one the box may be another
// one, so no leg runs across it.
pub spec fn bridge_just_brief_gaps(log: [Reading?], legs: [Leg]) -> Bool {
  (every i in 1..legs.size {
    legs[i - 1].kind.is_move != legs[i].kind.is_move or legs[i].span.from - legs[i - 1].span.to > 12
  }) and every leg in legs { not has_long_gap(log, leg.span) }
}

pub fn cut(log: [Reading?]) -> List<Leg> {
  claim are_in_order(log, result)
  claim cover_what_was_heard(log, result)
  claim include_all_seen_whole(log, result)
  claim include_each_grip_and_release(log, result)
  claim are_classified(log, result)
  claim are_heard_at_both_ends(log, result)
  claim bridge_just_brief_gaps(log, result)

  find_holds(log).map(hold => Leg { span: hold.span, kind: classify(log, hold) })
}

// These are the holds of the log's first `heard` seconds.
spec fn are_holds_of(log: [Reading?], holds: [Hold], heard: Int) -> Bool {
  (every hold in holds { hold.span.to <= heard and is_steady(log, hold) })
    and (every later in 0..holds.size {
      every earlier in 0..later { holds[earlier].span.to <= holds[later].span.from }
    })
    and (every i in 1..holds.size {
      holds[i - 1].is_locked != holds[i].is_locked
        or holds[i].span.from - holds[i - 1].span.to > longest_bridged_gap
    })
    and (every second in 0..heard {
      reading_at(log, second) is none or any hold in holds { hold.span.has(second) }
    })
    and (every hold in holds {
      not lock_is(log, hold.span.from - 1, hold.is_locked)
        and (hold.span.to == heard or not lock_is(log, hold.span.to, hold.is_locked))
    })
}

spec fn is_steady(log: [Reading?], hold: Hold) -> Bool {
  Span { from, to } = hold.span
  from < to
    and lock_is(log, from, hold.is_locked)
    and lock_is(log, to - 1, hold.is_locked)
    and not has_long_gap(log, hold.span)
    and every second in from..to { not lock_is(log, second, not hold.is_locked) }
}

fn find_holds(log: [Reading?]) -> List<Hold> {
  claim are_holds_of(log, result, log.size)

  var holds = List<Hold>()
  for second, entry in log {
    // The holds are right for the seconds so far, though the last one may yet grow.
    invariant are_holds_of(log, holds, second)

    reading = entry else continue
    if holds.last() is some(last) and goes_on(last, second, reading) {
      holds[holds.size - 1] = Hold { ..last, span: Span { from: last.span.from, to: second + 1 } }
    } else {
      holds.push(Hold { span: Span { from: second, to: second + 1 }, is_locked: reading.is_locked })
    }
  }

  holds
}

fn goes_on(hold: Hold, second: Size, reading: Reading) -> Bool {
  hold.is_locked == reading.is_locked and second - hold.span.to <= longest_bridged_gap
}

fn classify(log: [Reading?], hold: Hold) -> Kind {
  Span { from, to } = hold.span
  if reading_at(log, from) is some(first)
      and reading_at(log, to) is some(next)
      and reading_at(log, from - 1) is not none
      and log[from..to].all(entry => entry is not none) {
    return if hold.is_locked { kind_of_move(first.side(), next.side()) } else { :empty_swing }
  }

  if hold.is_locked { :incomplete_move } else { :incomplete_swing }
}
