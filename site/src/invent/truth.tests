// A slow, plain model of what the page should find. It works from the lifts that the made-up crane
// really made, and calls none of the rules, so that it can't share their mistakes.
import random
import ../rules/activities { Activity }
import ../rules/causes { Cause, Reason }
import ../rules/legs { Kind }
import ./bay
import ./crane { Lift }
import ./voyage { Voyage }

pub fn true_kind(lift: Lift) -> Kind {
  match (lift.job.from, lift.job.to) {
    (:lane(_), :slot(_, _)) => :load
    (:slot(_, _), :lane(_)) => :unload
    (:slot(_, _), :slot(_, _)) => :reshuffle
    (:lane(_), :lane(_)) => :quay_shift
  }
}

pub fn was_heard_whole(voyage: Voyage, lift: Lift) -> Bool {
  voyage.log[lift.span.from - 1..lift.span.to + 1].all(entry => entry is not none)
}

// Each second starts as an empty swing, and is painted over by whatever else was going on.
pub fn true_activities(voyage: Voyage) -> List<Activity> {
  var seconds = List.filled(voyage.log.size, Activity.swinging_empty)
  for lift in voyage.lifts {
    activity = if was_heard_whole(voyage, lift) { carrying(lift) } else { :carrying_unclassified }
    for second in lift.span.from..lift.span.to { seconds[second] = activity }
  }

  lanes = List.filled_by(bay.lane_count, bay.lane_x)
  for stay in stays(voyage) {
    if stay.heard[stay.heard.size - 1] - stay.heard[0] < 9 { continue }
    activity = if lanes.has(stay.trolley) { Activity.waiting_for_truck } else { :standing_still }
    for i in 1..stay.heard.size {
      (before, now) = (stay.heard[i - 1], stay.heard[i])
      if now == before + 1 { (seconds[before], seconds[now]) = (activity, activity) }
    }
  }

  for now, entry in voyage.log {
    if entry is none { seconds[now] = :no_signal }
  }

  seconds
}

// Each lift takes the travel since the one before, unless it fell wholly inside a gap. A reshuffle
// doesn't take it if the hook stopped behind the lanes on the way.
pub fn true_causes(voyage: Voyage) -> List<Cause> {
  doing = true_activities(voyage)
  var seconds = List.filled(voyage.log.size, Cause.travel), last_release = 0
  for lift in voyage.lifts {
    if voyage.log[lift.span.from..lift.span.to].all(entry => entry is none) { continue }
    cause = if not was_heard_whole(voyage, lift) {
      Cause.unknown
    } else if is_booked(lift) {
      :travel
    } else {
      :reshuffles
    }

    var first = last_release
    for second in last_release..lift.span.from {
      is_behind_lanes = voyage.log[second] is some(hook) and hook.trolley < -2200
      if cause == :reshuffles and is_behind_lanes and doing[second] == :standing_still {
        first = lift.span.from
      }
    }

    for second in first..lift.span.to { seconds[second] = cause }
    last_release = lift.span.to
  }

  for second, activity in doing {
    if activity == :waiting_for_truck { seconds[second] = :trucks }
    if activity == :standing_still { seconds[second] = :stoppages }
    if activity == :no_signal { seconds[second] = :unknown }
  }

  seconds
}

// Each stop's seconds, in time order.
pub fn true_stops(voyage: Voyage) -> List<List<Int>> {
  doing = true_activities(voyage)
  stays(voyage)
    .map(stay => stay.heard.filter(second => doing[second] is :waiting_for_truck | :standing_still))
    .filter(seconds => not seconds.is_empty())
}

// Some seeds use only one or two of the reasons, so that the break's allowance is used up or left.
pub fn reasons_from(seed: u32, count: Size) -> List<Reason> {
  var rng = random.new(seed)
  used = List.filled_by(1 + rng.below(8), _ => Reason.all[rng.below(Reason.all.size)])
  List.filled_by(count, _ => used[rng.below(used.size)])
}

// The seconds of the stops that were given one of the `wanted` reasons.
pub fn seconds_stopped(voyage: Voyage, reasons: [Reason], wanted: [Reason]) -> List<Int> {
  var found = List<Int>()
  for index, seconds in true_stops(voyage) {
    if wanted.has(reasons[index]) { found.extend(seconds) }
  }

  found
}

// The seconds of travel in reshuffles aboard, and in those swings to them that are on their card.
pub fn seconds_restowing(voyage: Voyage) -> List<Int> {
  causes = true_causes(voyage)
  var found = List<Int>(), last_release = 0
  for lift in voyage.lifts {
    if voyage.log[lift.span.from..lift.span.to].all(entry => entry is none) { continue }
    for second in last_release..lift.span.to {
      if causes[second] == :reshuffles and true_kind(lift) == :reshuffle { found.push(second) }
    }

    last_release = lift.span.to
  }

  found
}

// The time over the plan for Terminal, Ship, Weather and Not settled.
pub fn true_answers(voyage: Voyage, reasons: [Reason]) -> List<Int> {
  causes = true_causes(voyage)
  heard = voyage.lifts.count(lift => is_booked(lift) and was_heard_whole(voyage, lift))
  restowing = seconds_restowing(voyage).size
  meals = seconds_stopped(voyage, reasons, [:meal_break]).size
  unexplained = seconds_stopped(voyage, reasons, [:none_given]).size
  covered = (1200 - meals).clamp(0, unexplained)
  terminal = seconds_stopped(voyage, reasons, [:late_truck, :crane_fault, :meal_break]).size
    + causes.count(cause => cause is :travel | :reshuffles)
    - restowing
  unsettled = unexplained + causes.count(cause => cause == :unknown)
  [
    terminal - 93 * heard - 6 * voyage.boxes_booked - (1200 - covered),
    seconds_stopped(voyage, reasons, [:ships_gear]).size + restowing,
    seconds_stopped(voyage, reasons, [:high_wind]).size,
    unsettled - 93 * (voyage.boxes_booked - heard) - covered,
  ]
}

// Tries every way of rounding each time up or down, and keeps the closest of those that add up to
// the whole's nearest minute. Ways that round an earlier time up come first, and so win a tie.
pub fn true_minutes(times: [Int]) -> List<Int> {
  var ways: List<List<Int>> = [[]]
  for seconds in times {
    ways = ways.flat_map(way => [way + [seconds.ceil_div(60)], way + [seconds.floor_div(60)]])
  }

  whole = times.sum().floor_div(60) + Int(times.sum().floor_mod(60) >= 30)
  ways
      .filter(way => way.sum() == whole)
      .min_by(way => List.filled_by(way.size, i => (60 * way[i] - times[i]).abs()).sum())
    else panic("no way adds up")
}

pub fn is_booked(lift: Lift) -> Bool { true_kind(lift) is :load | :unload }

// The seconds at which the hook was heard in one place, with no more than 12 lost between any two.
data Stay { trolley: Int, hoist: Int, heard: List<Int> }

fn stays(voyage: Voyage) -> List<Stay> {
  var found = List<Stay>(), last_heard = 0
  for now, entry in voyage.log {
    place = entry else continue
    has_stayed =
      found.last() is some(last) and (last.trolley, last.hoist) == (place.trolley, place.hoist)
    if not has_stayed or now - last_heard > 13 {
      found.push(Stay { trolley: place.trolley, hoist: place.hoist, heard: [] })
    }

    found[found.size - 1].heard.push(now)
    last_heard = now
  }

  found
}

fn carrying(lift: Lift) -> Activity {
  match true_kind(lift) {
    :load => :loading
    :unload => :unloading
    :reshuffle => :reshuffling
    else => :shifting_on_quay
  }
}
