// Gives each second of a log one activity.
import ./legs { Kind, Leg }
import ./signals { Reading, reading_at }

// A shorter pause is part of the move, since it takes a few seconds to land a box and turn the
// lock.
pub const shortest_standstill = 10

// The truck lanes lie between these trolley positions.
pub const lanes_from = -2200
pub const lanes_to = -600

pub type Activity =
  | loading
  | unloading
  | reshuffling
  | shifting_on_quay
  | swinging_empty
  | waiting_for_truck
  | standing_still
  | carrying_unclassified
  | no_signal

pub fn Activity.is_standstill(self) -> Bool { self is :waiting_for_truck | :standing_still }

// What the crane is doing while the hook travels in a leg of this kind.
table travel_in(kind: Kind) -> Activity {
  :load                             => :loading
  :unload                           => :unloading
  :reshuffle                        => :reshuffling
  :quay_shift                       => :shifting_on_quay
  :incomplete_move                  => :carrying_unclassified
  :empty_swing or :incomplete_swing => :swinging_empty
}

// The hook was seen in the same place for all of the `shortest_standstill` seconds from `start`.
fn stands_still_from(log: [Reading?], start: Int) -> Bool {
  require start < log.size
  claim result == (every second in start..start + shortest_standstill {
    reading_at(log, second) is some(now)
      and reading_at(log, start) is some(first)
      and (now.trolley, now.hoist) == (first.trolley, first.hoist)
  })

  first = reading_at(log, start) else return false
  for second in start..start + shortest_standstill {
    now = reading_at(log, second) else return false
    if now.trolley != first.trolley or now.hoist != first.hoist { return false }
  }

  true
}

fn is_in_standstill(log: [Reading?], second: Size) -> Bool {
  require second < log.size
  claim result
    == (any start in second - shortest_standstill + 1..=second { stands_still_from(log, start) })

  for start in second - shortest_standstill + 1..=second {
    if stands_still_from(log, start) { return true }
  }

  false
}

// The crane has no signal from the trucks, so a hook that stands over their lanes is taken to be
// waiting for one.
fn activity_at(log: [Reading?], second: Size, kind: Kind) -> Activity {
  reading = reading_at(log, second) else return :no_signal
  if not is_in_standstill(log, second) { return travel_in(kind) }
  if lanes_from <= reading.trolley <= lanes_to { :waiting_for_truck } else { :standing_still }
}

spec fn is_over_lanes(log: [Reading?], second: Int) -> Bool {
  reading_at(log, second) is some(reading) and lanes_from <= reading.trolley <= lanes_to
}

spec fn is_in_same_place(log: [Reading?], second: Int, other: Int) -> Bool {
  reading_at(log, second) is some(one)
    and reading_at(log, other) is some(another)
    and (one.trolley, one.hoist) == (another.trolley, another.hoist)
}

// The result has an entry for each second of the log.
pub fn of_each_second(log: [Reading?], legs: [Leg]) -> List<Activity> {
  proved require every leg in legs { leg.span.to <= log.size }
  proved require every later in 0..legs.size {
    every earlier in 0..later { legs[earlier].span.to <= legs[later].span.from }
  }

  proved require every second in 0..log.size {
    log[second] is none or any leg in legs { leg.span.has(second) }
  }

  claim result.size == log.size
  claim every second in 0..log.size { (result[second] == :no_signal) == (log[second] is none) }

  // A second is spent waiting for a truck just if the hook is at a standstill over the lanes.
  claim every second in 0..log.size {
    (result[second] == :waiting_for_truck)
      == (is_in_standstill(log, second) and is_over_lanes(log, second))
  }

  claim every second in 0..log.size {
    (result[second] == :standing_still)
      == (is_in_standstill(log, second) and not is_over_lanes(log, second))
  }

  // Any other second that was heard is travel, of the sort that its leg is.
  claim every leg in legs {
    every second in leg.span.from..leg.span.to {
      log[second] is none or is_in_standstill(log, second) or result[second] == travel_in(leg.kind)
    }
  }

  // The trucks are never blamed for a second in which the hook was on its way somewhere.
  claim every second in 0..log.size {
    result[second] != :waiting_for_truck
      or is_in_same_place(log, second, second - 1)
      or is_in_same_place(log, second, second + 1)
  }

  var activities = List.filled(log.size, Activity.no_signal)
  for done, leg in legs {
    invariant are_filled_in(activities, log, legs[..done])

    for second in leg.span.from..leg.span.to {
      activities[second] = activity_at(log, second, leg.kind)
    }
  }

  activities
}

spec fn are_filled_in(activities: [Activity], log: [Reading?], legs: [Leg]) -> Bool {
  activities.size == log.size
    and (every second in 0..log.size {
      log[second] is not none or activities[second] == :no_signal
    })
    and every leg in legs {
      every second in leg.span.from..leg.span.to {
        second < log.size and activities[second] == activity_at(log, second, leg.kind)
      }
    }
}
