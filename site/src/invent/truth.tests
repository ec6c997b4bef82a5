// A slow, plain model of what the page should find. It works from the lifts that the made-up crane
// really made, and calls none of the rules, so that it can't share their mistakes.
import ../rules/activities { Activity }
import ../rules/legs { Kind }
import ./bay
import ./crane { Lift }
import ./voyage { Voyage }

pub fn true_kind(lift: Lift) -> Kind {
  match (lift.job.from, lift.job.to) {
    (:lane(_), :slot(_, _)) => :load
    (:slot(_, _), :lane(_)) => :unload
    (:slot(_, _), :slot(_, _)) => :reshuffle
    (:lane(_), :lane(_)) => :quay_shift
  }
}

pub fn was_heard_whole(call: Voyage, lift: Lift) -> Bool {
  call.log[lift.span.from - 1..lift.span.to + 1].all(entry => entry is not none)
}

// Each second starts as an empty swing, and is painted over by whatever else was going on.
pub fn true_activities(call: Voyage) -> List<Activity> {
  var seconds = List.filled(call.log.size, Activity.swinging_empty)
  for lift in call.lifts {
    activity = if was_heard_whole(call, lift) { carrying(lift) } else { :carrying_unclassified }
    for second in lift.span.from..lift.span.to { seconds[second] = activity }
  }

  places = call.log.map(entry => entry.map(it => (it.trolley, it.hoist)))
  lanes = List.filled_by(bay.lane_count, bay.lane_x)
  var arrived = 0
  for now, place in places {
    if place != places[arrived] { arrived = now }
    if place is some((trolley, _)) and now - arrived >= 9 {
      activity = if lanes.has(trolley) { Activity.waiting_for_truck } else { :standing_still }
      for second in now - 9..=now { seconds[second] = activity }
    }

    if place is none { seconds[now] = :no_signal }
  }

  seconds
}

fn carrying(lift: Lift) -> Activity {
  match true_kind(lift) {
    :load => :loading
    :unload => :unloading
    :reshuffle => :reshuffling
    else => :shifting_on_quay
  }
}
