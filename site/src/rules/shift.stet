// A log, together with what it was cut into.
import ./activities { Activity, is_stoppage, is_truck_wait }
import ./causes { Charge }
import ./charges
import ./legs { Leg }
import ./signals { Reading, lock_is }
import ./span { Span }
import ./stops { Stop }

// All of it comes from the signals alone. So `first_charges` has each stop under the reason that it
// starts with, and ignores the planner's. For a card, a figure or the net rate, use
// `Account.charges`. The two differ only at standstills, and so agree on what's not known.
pub type Shift {
  pub readonly log: List<Reading?>,
  pub readonly legs: List<Leg>,
  pub readonly activities: List<Activity>,
  pub readonly stops: List<Stop>,
  pub readonly first_charges: List<Charge>,
}
  // The page reads a Shift, so the rules for legs hold of every Shift, however it's made.
  claim legs.are_in_order(@log, @legs)
  claim legs.cover_what_was_heard(@log, @legs)
  claim legs.include_all_seen_whole(@log, @legs)
  claim legs.include_each_grip_and_release(@log, @legs)
  claim legs.are_classified(@log, @legs)
  claim legs.are_heard_at_both_ends(@log, @legs)
  claim legs.bridge_just_brief_gaps(@log, @legs)
  // So do the rules for activities.
  claim activities.mark_lost_seconds(@log, @activities)
  claim activities.mark_standstills(@log, @activities)
  claim activities.mark_travel(@log, @legs, @activities)
  claim activities.are_fair_to_trucks(@log, @activities)
  // And those for stops.
  claim stops.are_in_order(@activities, @stops)
  claim stops.cover_standstills(@activities, @stops)
  claim stops.are_timed(@activities, @stops)
  claim stops.are_whole_stays(@log, @stops)
  // And those for charges.
  claim charges.follow_activities(@log, @legs, @activities, @first_charges)

pub fn Shift.new(take log: List<Reading?>) -> Shift {
  claim result.log == log

  found = legs.cut(log)
  doing = activities.of_each_second(log, found)
  Shift {
    stops: stops.find(log, doing),
    first_charges: charges.of_each_second(log, found, doing),
    activities: doing,
    legs: found,
    log,
  }
}

// No time is put down to carrying a box while the hook was empty, or the other way round.
pub proof fn travel_agrees_with_lock(shift: Shift, second: Size) {
  require second < shift.log.size
  claim match shift.activities[second] {
    :swinging_empty => lock_is(shift.log, second, false)
    :loading | :unloading | :reshuffling | :shifting_on_quay | :carrying_unclassified =>
      lock_is(shift.log, second, true)
    :waiting_for_truck | :standing_still | :no_signal => true
  }
}

// The driver is never blamed for a second that was lost or spent standing, nor for one on the way
// to or through any move but a complete load or unload, unless it's on a trip to park before a
// reshuffle or a move from truck to truck.
pub proof fn travel_is_fair_to_driver(shift: Shift, second: Size) {
  require second < shift.log.size and shift.first_charges[second].cause() == :travel
  claim shift.log[second] is not none
  claim not is_truck_wait(shift.log, second) and not is_stoppage(shift.log, second)
  claim every move in shift.legs {
    if move.kind.is_move and second < move.span.to {
      any next in shift.legs {
        second < next.span.to <= move.span.to and match next.kind {
          :load | :unload => true
          :reshuffle | :quay_shift => charges.is_on_trip_to_park(shift.log, second)
          else => false
        }
      }
    }
  }
}

// The moves an hour leave out what's not known. That takes in all of an incomplete move but its
// standstills, so a dropout can't slow the pace, and none of a complete one, so it can't flatter
// it.
pub proof fn only_incomplete_moves_are_unknown(shift: Shift, index: Size, second: Size) {
  require index < shift.legs.size

  spec move = shift.legs[index]

  require move.kind.is_move and move.span.has(second)

  claim (shift.first_charges[second].cause() == :unknown)
    == (not move.kind.is_complete and not shift.activities[second].is_standstill())
}

pub fn Shift.whole(self) -> Span {
  claim result.from == 0 and result.to == @log.size

  Span { from: 0, to: @log.size }
}

// The position of the leg that has this second, or of the nearest one if it falls in a gap.
pub fn Shift.leg_nearest(self, second: Int) -> Size {
  claim result < @legs.size
  claim every leg in @legs {
    @legs[result].span.distance_to(second) <= leg.span.distance_to(second)
  }

  // A click on a leg never opens another one.
  claim every index, leg in @legs {
    if leg.span.has(second) { result == index }
  }

  positions = List.filled_by(@legs.size, index => index)
  positions.min_by(index => @legs[index].span.distance_to(second)) else panic("nothing was heard")
}

fn Shift.seconds_stopped_in(self, leg: Leg, stop: Stop) -> Int {
  claim result == range_list(stop.span.from, stop.span.to).count(second => {
    leg.span.has(second) and @activities.get(second) is some(:waiting_for_truck | :standing_still)
  })

  var count = 0
  for second in stop.span.from..stop.span.to {
    if leg.span.has(second) and @activities[second].is_standstill() { count += 1 }
  }

  count
}

// The position of the leg with most of a stop's seconds, or of the earlier one on a tie.
pub fn Shift.leg_of(self, stop: Stop) -> Size {
  claim result < @legs.size
  claim every index, leg in @legs {
    @seconds_stopped_in(leg, stop) + Int(index < result) <= @seconds_stopped_in(@legs[result], stop)
  }

  positions = List.filled_by(@legs.size, index => index)
  positions.min_by(index => -@seconds_stopped_in(@legs[index], stop))
    else panic("nothing was heard")
}
