// Gives each second of a log one activity.
import ./legs { Kind, Leg, are_in_order, cover_what_was_heard, longest_bridged_gap }
import ./signals { Reading, reading_at }

// A shorter pause is part of the move, since it takes a few seconds to land a box and turn the
// lock.
pub const shortest_standstill = 10

pub type Activity =
  | loading
  | unloading
  | reshuffling
  | shifting_on_quay
  | swinging_empty
  | waiting_for_truck
  | standing_still
  | carrying_unclassified
  | no_signal

pub fn Activity.is_standstill(self) -> Bool { self is :waiting_for_truck | :standing_still }

// What the crane is doing while the hook travels in a leg of this kind.
table travel_in(kind: Kind) -> Activity {
  :load                             => :loading
  :unload                           => :unloading
  :reshuffle                        => :reshuffling
  :quay_shift                       => :shifting_on_quay
  :incomplete_move                  => :carrying_unclassified
  :empty_swing or :incomplete_swing => :swinging_empty
}

fn is_heard_at(log: [Reading?], second: Int, place: Reading) -> Bool {
  reading_at(log, second) is some(now) and now.trolley == place.trolley and now.hoist == place.hoist
}

// A hook that's in one place on both sides of a brief gap has had no time to go anywhere else.
fn stays_at(log: [Reading?], second: Int, place: Reading) -> Bool {
  claim every other: Int {
    if reading_at(log, other) == place { result == is_known_in_same_place(log, second, other) }
  }

  if reading_at(log, second) is not none { return is_heard_at(log, second, place) }
  for before in reverse second - longest_bridged_gap..second {
    if reading_at(log, before) is none { continue }
    for after in second + 1..=before + 1 + longest_bridged_gap {
      if reading_at(log, after) is none { continue }
      return is_heard_at(log, before, place) and is_heard_at(log, after, place)
    }

    return false
  }

  false
}

pub fn stays_through(log: [Reading?], from: Int, to: Int, place: Reading) -> Bool {
  claim every other: Int {
    if reading_at(log, other) == place {
      result == every second in from..to { is_known_in_same_place(log, second, other) }
    }
  }

  for second in from..to {
    if not stays_at(log, second, place) { return false }
  }

  true
}

fn is_in_standstill(log: [Reading?], second: Size) -> Bool {
  require second < log.size
  claim result == is_at_standstill(log, second)

  place = reading_at(log, second) else return false

  // A hook that rises and falls during a gap can pass through the same place on each side of it.
  if not is_heard_at(log, second - 1, place) and not is_heard_at(log, second + 1, place) {
    return false
  }

  for start in second - shortest_standstill + 1..=second {
    if stays_through(log, start, start + shortest_standstill, place) { return true }
  }

  false
}

// The crane has no signal from the trucks, so a hook that stands over their lanes is taken to be
// waiting for one.
fn activity_at(log: [Reading?], second: Size, kind: Kind) -> Activity {
  claim result.is_standstill() == is_at_standstill(log, second)

  reading = reading_at(log, second) else return :no_signal
  if not is_in_standstill(log, second) { return travel_in(kind) }
  if reading.zone() == :over_lanes { :waiting_for_truck } else { :standing_still }
}

// The lanes lie from 6 to 22 meters behind the quay's edge. That's given apart from
// `Reading.zone`, so that a slip there is caught.
spec fn is_over_lanes(log: [Reading?], second: Int) -> Bool {
  log.get(second) is some(some(reading)) and 600 <= -reading.trolley <= 2200
}

spec fn is_in_same_place(log: [Reading?], second: Int, other: Int) -> Bool {
  log.get(second) is some(some(one))
    and log.get(other) is some(some(another))
    and (one.trolley, one.hoist) == (another.trolley, another.hoist)
}

// The hook was where it was at `other`. It was heard there, or else on both sides of a gap of up to
// 12 seconds.
spec fn is_known_in_same_place(log: [Reading?], second: Int, other: Int) -> Bool {
  is_in_same_place(log, second, other) or any before in second - 12..second {
    any after in second + 1..=before + 13 {
      is_in_same_place(log, before, other)
        and is_in_same_place(log, after, other)
        and every lost in before + 1..after { reading_at(log, lost) is none }
    }
  }
}

pub spec fn is_one_stay(log: [Reading?], first: Int, last: Int) -> Bool {
  every second in first..=last { is_known_in_same_place(log, second, first) }
}

// The hook was heard not to move, in one of at least 10 seconds in a row that it spent in exactly
// one place.
spec fn is_at_standstill(log: [Reading?], second: Int) -> Bool {
  (is_in_same_place(log, second - 1, second) or is_in_same_place(log, second + 1, second))
    and any start in second - 9..=second {
      every other in start..start + 10 { is_known_in_same_place(log, other, second) }
    }
}

pub spec fn is_truck_wait(log: [Reading?], second: Int) -> Bool {
  is_at_standstill(log, second) and is_over_lanes(log, second)
}

pub spec fn is_stoppage(log: [Reading?], second: Int) -> Bool {
  is_at_standstill(log, second) and not is_over_lanes(log, second)
}

// This is kept apart from `travel_in`, so that a slip in one doesn't change the other.
spec fn is_travel_of(activity: Activity, kind: Kind) -> Bool {
  match activity {
    :loading => kind == :load
    :unloading => kind == :unload
    :reshuffling => kind == :reshuffle
    :shifting_on_quay => kind == :quay_shift
    :carrying_unclassified => kind.is_move and not kind.is_complete
    :swinging_empty => not kind.is_move
    :waiting_for_truck | :standing_still | :no_signal => false
  }
}

// Every second has one activity, which is "no signal" just if nothing was heard.
pub spec fn mark_lost_seconds(log: [Reading?], activities: [Activity]) -> Bool {
  activities.size == log.size
    and every second in 0..log.size { (activities[second] == :no_signal) == (log[second] is none) }
}

// A standstill over the lanes is a wait for a truck, and anywhere else it's standing still.
pub spec fn mark_standstills(log: [Reading?], activities: [Activity]) -> Bool {
  every second, activity in activities {
    match activity {
      :waiting_for_truck => is_truck_wait(log, second)
      :standing_still => is_stoppage(log, second)
      else => not is_at_standstill(log, second)
    }
  }
}

// Any other second that was heard is travel, of the sort that its leg is.
pub spec fn mark_travel(log: [Reading?], legs: [Leg], activities: [Activity]) -> Bool {
  every leg in legs {
    every second in leg.span.from..leg.span.to {
      reading_at(log, second) is none
        or is_at_standstill(log, second)
        or (second < activities.size and is_travel_of(activities[second], leg.kind))
    }
  }
}

// The trucks are never blamed for a second in which the hook was on its way somewhere, or was over
// the ship.
pub spec fn are_fair_to_trucks(log: [Reading?], activities: [Activity]) -> Bool {
  every second, activity in activities {
    if activity == :waiting_for_truck {
      (is_in_same_place(log, second, second - 1) or is_in_same_place(log, second, second + 1))
        and reading_at(log, second) is some(reading)
        and reading.trolley < 0
    }
  }
}

// The result has an entry for each second of the log.
pub fn of_each_second(log: [Reading?], legs: [Leg]) -> List<Activity> {
  proved require are_in_order(log, legs)
  proved require cover_what_was_heard(log, legs)

  claim mark_lost_seconds(log, result)
  claim mark_standstills(log, result)
  claim mark_travel(log, legs, result)
  claim are_fair_to_trucks(log, result)

  var activities = List.filled(log.size, Activity.no_signal)
  for done, leg in legs {
    invariant are_filled_in(activities, log, legs[..done])
    invariant every earlier in legs[..done] {
      every second in earlier.span.from..earlier.span.to {
        activities[second].is_standstill() == is_at_standstill(log, second)
      }
    }

    for second in leg.span.from..leg.span.to {
      activities[second] = activity_at(log, second, leg.kind)
    }
  }

  activities
}

spec fn are_filled_in(activities: [Activity], log: [Reading?], legs: [Leg]) -> Bool {
  activities.size == log.size
    and (every second in 0..log.size {
      log[second] is not none or activities[second] == :no_signal
    })
    and every leg in legs {
      every second in leg.span.from..leg.span.to {
        second < log.size and activities[second] == activity_at(log, second, leg.kind)
      }
    }
}
