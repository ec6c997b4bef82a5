// A log, together with what it was cut into.
import ./activities { Activity }
import ./legs { Leg }
import ./signals { Reading }
import ./span { Span }

pub type Shift {
  pub readonly log: List<Reading?>,
  pub readonly legs: List<Leg>,
  pub readonly activities: List<Activity>,
}
  // Every second has one activity, which is "no signal" just if nothing was heard.
  claim @activities.size == @log.size
  claim every second in 0..@log.size {
    (@activities[second] == :no_signal) == (@log[second] is none)
  }
  // A leg is never called a swing if it began with a box on the hook, or a move if it didn't.
  claim every leg in @legs {
    not signals.lock_is(@log, leg.span.from, not leg.kind.is_move)
  }
  // A leg that's called complete has all of its signals.
  claim every leg in @legs {
    leg.span.from < leg.span.to <= @log.size
      and leg.kind.is_complete == legs.is_seen_whole(@log, leg.span, leg.kind.is_move)
  }

pub fn Shift.new(take log: List<Reading?>) -> Shift {
  found = legs.cut(log)
  Shift { activities: activities.of_each_second(log, found), legs: found, log }
}

pub fn Shift.whole(self) -> Span { Span { from: 0, to: @log.size } }

// The position of the leg that has this second, or of the nearest one if it falls in a gap.
pub fn Shift.leg_nearest(self, second: Int) -> Size {
  positions = List.filled_by(@legs.size, index => index)
  positions.min_by(index => @legs[index].span.distance_to(second)) else panic("nothing was heard")
}
