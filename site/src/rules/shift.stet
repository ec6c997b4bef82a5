// A log, together with what it was cut into.
import ./activities { Activity }
import ./legs { Leg }
import ./signals { Reading }
import ./span { Span }

pub type Shift {
  pub readonly log: List<Reading?>,
  pub readonly legs: List<Leg>,
  pub readonly activities: List<Activity>,
}
  // The page reads a Shift, so the rules for legs hold of every Shift, however it's made.
  claim legs.are_in_order(@log, @legs)
  claim legs.cover_what_was_heard(@log, @legs)
  claim legs.include_all_seen_whole(@log, @legs)
  claim legs.include_each_grip_and_release(@log, @legs)
  claim legs.are_classified(@log, @legs)
  claim legs.are_heard_at_both_ends(@log, @legs)
  claim legs.bridge_just_brief_gaps(@log, @legs)
  // Every second has one activity, which is "no signal" just if nothing was heard.
  claim @activities.size == @log.size
  claim every second in 0..@log.size {
    (@activities[second] == :no_signal) == (@log[second] is none)
  }

pub fn Shift.new(take log: List<Reading?>) -> Shift {
  claim result.log == log

  found = legs.cut(log)
  Shift { activities: activities.of_each_second(log, found), legs: found, log }
}

pub fn Shift.whole(self) -> Span {
  claim result.from == 0 and result.to == @log.size

  Span { from: 0, to: @log.size }
}

// The position of the leg that has this second, or of the nearest one if it falls in a gap.
pub fn Shift.leg_nearest(self, second: Int) -> Size {
  positions = List.filled_by(@legs.size, index => index)
  positions.min_by(index => @legs[index].span.distance_to(second)) else panic("nothing was heard")
}
