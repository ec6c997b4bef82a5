// Gives each second of a shift one charge, from the signals alone.
import ./activities { Activity, is_stoppage, mark_lost_seconds, mark_standstills, mark_travel }
import ./causes { Charge }
import ./legs { Kind, Leg, are_in_order, cover_what_was_heard }
import ./signals { Reading, lock_is, reading_at }

// What the travel in a move, and on the way to it, is put down to. A swing has no charge of its
// own.
table charge_of_travel(kind: Kind) -> Charge? {
  :load or :unload                  => :crane_travel
  :reshuffle                        => :reshuffle
  :quay_shift                       => :quay_shift
  :incomplete_move                  => :unknown
  :empty_swing or :incomplete_swing => none
}

fn charge_of(activity: Activity, of_travel: Charge) -> Charge {
  match activity {
    :waiting_for_truck => :stop(:late_truck)
    :standing_still => :stop(:none_given)
    :no_signal => :unknown
    else => of_travel
  }
}

fn is_parked(log: [Reading?], activities: [Activity], second: Size) -> Bool {
  activities[second].is_standstill()
    and reading_at(log, second) is some(hook)
    and hook.zone() == :behind_lanes
}

// The hook stops behind the lanes at some time between the move before this second and the move
// after it. A gap may part that time into several swings. The lanes' far edge is written out as
// -2200 on purpose, apart from `Reading.zone`, so that a slip there is caught.
pub spec fn is_on_trip_to_park(log: [Reading?], second: Int) -> Bool {
  any stood in 0..log.size {
    is_stoppage(log, stood)
      and log[stood] is some(hook)
      and hook.trolley < -2200
      and every between in min(stood, second)..=max(stood, second) {
        not lock_is(log, between, true)
      }
  }
}

fn parks_between_moves(log: [Reading?], activities: [Activity], second: Size) -> Bool {
  proved require mark_lost_seconds(log, activities) and mark_standstills(log, activities)
  proved require second < log.size and not lock_is(log, second, true)

  claim result == is_on_trip_to_park(log, second)

  var from = second, to = second
  while from > 0 and not lock_is(log, from - 1, true) { from -= 1 }
  while to < log.size and not lock_is(log, to, true) { to += 1 }
  for stood in from..to {
    if is_parked(log, activities, stood) { return true }
  }

  false
}

// No other move comes between this second and that one.
spec fn is_next_move(legs: [Leg], second: Int, move: Leg) -> Bool {
  move.kind.is_move and second < move.span.to and every other in legs {
    if other.kind.is_move and second < other.span.to { move.span.from <= other.span.from }
  }
}

// This is the charge of the next move's travel, however far off that is. With no move to come, it's
// crane travel.
spec fn is_charge_of_next_move(charge: Charge, legs: [Leg], second: Int) -> Bool {
  match charge {
    :crane_travel => (every leg in legs { not leg.kind.is_move or leg.span.to <= second })
      or any move in legs {
        is_next_move(legs, second, move) and move.kind is :load | :unload
      }
    :reshuffle => any move in legs { is_next_move(legs, second, move) and move.kind == :reshuffle }
    :quay_shift => any move in legs {
      is_next_move(legs, second, move) and move.kind == :quay_shift
    }
    :unknown => any move in legs {
      is_next_move(legs, second, move) and not move.kind.is_complete
    }
    :stop(_) => false
  }
}

// A swing's travel is charged as the next move's is. But a reshuffle or a move from truck to truck
// never takes a trip to park, which is crane travel.
spec fn is_charge_of_swing(charge: Charge, log: [Reading?], legs: [Leg], second: Int) -> Bool {
  if is_on_trip_to_park(log, second) and any move in legs {
    is_next_move(legs, second, move) and move.kind is :reshuffle | :quay_shift
  } {
    charge == :crane_travel
  } else {
    is_charge_of_next_move(charge, legs, second)
  }
}

// This gives the README's rules apart from the code's tables, so that a slip there is caught.
spec fn is_charge_at(
  charge: Charge,
  log: [Reading?],
  legs: [Leg],
  second: Int,
  activity: Activity,
) -> Bool {
  match activity {
    :waiting_for_truck => charge == :stop(:late_truck)
    :standing_still => charge == :stop(:none_given)
    :loading | :unloading => charge == :crane_travel
    :reshuffling => charge == :reshuffle
    :shifting_on_quay => charge == :quay_shift
    :no_signal | :carrying_unclassified => charge == :unknown
    :swinging_empty => is_charge_of_swing(charge, log, legs, second)
  }
}

// Every second has exactly one charge.
pub spec fn follow_activities(
  log: [Reading?],
  legs: [Leg],
  activities: [Activity],
  charges: [Charge],
) -> Bool {
  charges.size == activities.size and every second, charge in charges {
    is_charge_at(charge, log, legs, second, activities[second])
  }
}

// The result has an entry for each second of the log.
pub fn of_each_second(log: [Reading?], legs: [Leg], activities: [Activity]) -> List<Charge> {
  proved require are_in_order(log, legs) and cover_what_was_heard(log, legs)
  proved require mark_lost_seconds(log, activities) and mark_standstills(log, activities)
  proved require mark_travel(log, legs, activities)

  claim follow_activities(log, legs, activities, result)

  // This goes backward, so that a swing comes after the move that it leads to.
  var charges = List.filled(log.size, Charge.unknown), of_travel = Charge.crane_travel
  for index, leg in reverse legs {
    // The seconds from `done_from` on have their charges, and the first move among them has
    // `of_travel`.
    spec done_from = if index < legs.size { legs[index].span.from } else { log.size }

    invariant is_charge_of_next_move(of_travel, legs, done_from)
    invariant charges.size == log.size and every second, charge in charges {
      if second < done_from {
        charge == :unknown
      } else {
        is_charge_at(charge, log, legs, second, activities[second])
      }
    }

    of_travel = charge_of_travel(leg.kind) else of_travel
    is_spared = of_travel is :reshuffle | :quay_shift
      and not leg.kind.is_move
      and parks_between_moves(log, activities, leg.span.from)
    of_leg = if is_spared { Charge.crane_travel } else { of_travel }
    for second in leg.span.from..leg.span.to {
      charges[second] = charge_of(activities[second], of_leg)
    }
  }

  charges
}
