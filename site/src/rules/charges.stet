// Gives each second of a shift one charge, from the signals alone.
import ./activities { Activity, is_stoppage, mark_lost_seconds, mark_standstills, mark_travel }
import ./causes { Charge, Reason }
import ./legs { Kind, Leg, are_in_order, cover_what_was_heard }
import ./signals { Reading, lock_is, reading_at }

// The result has an entry for each second of the log. A second that's in no leg was lost.
pub fn of_each_second(log: [Reading?], legs: [Leg], activities: [Activity]) -> List<Charge> {
  proved require are_in_order(log, legs) and cover_what_was_heard(log, legs)
  proved require mark_lost_seconds(log, activities) and mark_standstills(log, activities)
  proved require mark_travel(log, legs, activities)

  claim follow_activities(log, legs, activities, result)

  var charges = List.filled(log.size, Charge.unknown)
  for index, leg in legs {
    // The seconds before `done` have their charges.
    spec done = if index < legs.size { legs[index].span.from } else { log.size }

    invariant charges.size == log.size and every second, charge in charges {
      if second < done {
        is_charge_at(charge, log, legs, second, activities[second])
      } else {
        charge == :unknown
      }
    }

    travel = charge_of_move(leg.kind) else charge_of_swing(log, legs, activities, index)
    for second in leg.span.from..leg.span.to {
      charges[second] = match activities[second] {
        :waiting_for_truck | :standing_still => :stop(first_reason(activities[second]))
        :no_signal => :unknown
        else => travel
      }
    }
  }

  charges
}

// The reason that a standstill has until the planner gives its stop another.
pub fn first_reason(standstill: Activity) -> Reason {
  proved require standstill.is_standstill()

  if standstill == :waiting_for_truck { :late_truck } else { :none_given }
}

// What the travel in a move is put down to.
table charge_of_move(kind: Kind) -> Charge? {
  :load or :unload                  => :crane_travel
  :reshuffle                        => :reshuffle
  :quay_shift                       => :quay_shift
  :incomplete_move                  => :unknown
  :empty_swing or :incomplete_swing => none
}

// The travel in the swing at `index` is charged as the next move's is. But the crane doesn't park
// for the sake of a reshuffle or a move from truck to truck, so that trip is crane travel.
fn charge_of_swing(log: [Reading?], legs: [Leg], activities: [Activity], index: Size) -> Charge {
  proved require are_in_order(log, legs) and cover_what_was_heard(log, legs)
  proved require mark_lost_seconds(log, activities) and mark_standstills(log, activities)
  proved require index < legs.size and not legs[index].kind.is_move

  claim every second in legs[index].span.from..legs[index].span.to {
    is_charge_of_swing(result, log, legs, second)
  }

  next = charge_of_next_move(legs, index)
  if next is not (:reshuffle | :quay_shift) { return next }
  if parks_between_moves(log, activities, legs[index].span.from) { :crane_travel } else { next }
}

// A gap can put several swings in a row. With no move to come, they're crane travel.
fn charge_of_next_move(legs: [Leg], index: Size) -> Charge {
  for later in index..legs.size {
    if charge_of_move(legs[later].kind) is some(charge) { return charge }
  }

  :crane_travel
}

fn parks_between_moves(log: [Reading?], activities: [Activity], second: Size) -> Bool {
  proved require mark_lost_seconds(log, activities) and mark_standstills(log, activities)
  proved require second < log.size and not lock_is(log, second, true)

  claim result == is_on_trip_to_park(log, second)

  var from = second, to = second
  while from > 0 and not lock_is(log, from - 1, true) { from -= 1 }
  while to < log.size and not lock_is(log, to, true) { to += 1 }
  for stood in from..to {
    if is_parked(log, activities, stood) { return true }
  }

  false
}

fn is_parked(log: [Reading?], activities: [Activity], second: Size) -> Bool {
  activities[second].is_standstill()
    and reading_at(log, second) is some(hook)
    and hook.zone() == :behind_lanes
}

// The rest of this file says what the charges have to be, apart from the code above.

// The hook stops behind the lanes at some time between the move before this second and the move
// after it. A gap may part that time into several swings. The lanes' far edge is written out as
// -2200 on purpose, apart from `Reading.zone`, so that a slip there is caught.
pub spec fn is_on_trip_to_park(log: [Reading?], second: Int) -> Bool {
  any stood in 0..log.size {
    is_stoppage(log, stood)
      and log[stood] is some(hook)
      and hook.trolley < -2200
      and every between in min(stood, second)..=max(stood, second) {
        not lock_is(log, between, true)
      }
  }
}

// No other move comes between this second and that one.
spec fn is_next_move(legs: [Leg], second: Int, move: Leg) -> Bool {
  move.kind.is_move and second < move.span.to and every other in legs {
    if other.kind.is_move and second < other.span.to { move.span.from <= other.span.from }
  }
}

// This is the charge of the next move's travel, however far off that is. With no move to come, it's
// crane travel.
spec fn is_charge_of_next_move(charge: Charge, legs: [Leg], second: Int) -> Bool {
  match charge {
    :crane_travel => (every leg in legs { not leg.kind.is_move or leg.span.to <= second })
      or any move in legs {
        is_next_move(legs, second, move) and move.kind is :load | :unload
      }
    :reshuffle => any move in legs { is_next_move(legs, second, move) and move.kind == :reshuffle }
    :quay_shift => any move in legs {
      is_next_move(legs, second, move) and move.kind == :quay_shift
    }
    :unknown => any move in legs {
      is_next_move(legs, second, move) and not move.kind.is_complete
    }
    :stop(_) => false
  }
}

// A swing's travel is charged as the next move's is. But a reshuffle or a move from truck to truck
// never takes a trip to park, which is crane travel.
spec fn is_charge_of_swing(charge: Charge, log: [Reading?], legs: [Leg], second: Int) -> Bool {
  if is_on_trip_to_park(log, second) and any move in legs {
    is_next_move(legs, second, move) and move.kind is :reshuffle | :quay_shift
  } {
    charge == :crane_travel
  } else {
    is_charge_of_next_move(charge, legs, second)
  }
}

// This gives the README's rules apart from the code's tables, so that a slip there is caught.
spec fn is_charge_at(
  charge: Charge,
  log: [Reading?],
  legs: [Leg],
  second: Int,
  activity: Activity,
) -> Bool {
  match activity {
    :waiting_for_truck => charge == :stop(:late_truck)
    :standing_still => charge == :stop(:none_given)
    :loading | :unloading => charge == :crane_travel
    :reshuffling => charge == :reshuffle
    :shifting_on_quay => charge == :quay_shift
    :no_signal | :carrying_unclassified => charge == :unknown
    :swinging_empty => is_charge_of_swing(charge, log, legs, second)
  }
}

// Every second has exactly one charge.
pub spec fn follow_activities(
  log: [Reading?],
  legs: [Leg],
  activities: [Activity],
  charges: [Charge],
) -> Bool {
  charges.size == activities.size and every second, charge in charges {
    is_charge_at(charge, log, legs, second, activities[second])
  }
}
