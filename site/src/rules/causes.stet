// Puts each second of a shift down to one cause, which is the card that it's counted on.
import ./activities { Activity, mark_lost_seconds, mark_standstills, mark_travel }
import ./legs { Kind, Leg, are_in_order, cover_what_was_heard }
import ./signals { Reading }

pub type Cause = trucks | reshuffles | stoppages | travel | unknown

// What the travel in a move, and on the way to it, is put down to. A swing has no cause of its own.
table cause_of_travel(kind: Kind) -> Cause? {
  :load or :unload                  => :travel
  :reshuffle or :quay_shift         => :reshuffles
  :incomplete_move                  => :unknown
  :empty_swing or :incomplete_swing => none
}

fn cause_of(activity: Activity, of_travel: Cause) -> Cause {
  match activity {
    :waiting_for_truck => :trucks
    :standing_still => :stoppages
    :no_signal => :unknown
    else => of_travel
  }
}

// No other move comes between this second and that one.
spec fn is_next_move(legs: [Leg], second: Int, move: Leg) -> Bool {
  move.kind.is_move and second < move.span.to and every other in legs {
    if other.kind.is_move and second < other.span.to { move.span.from <= other.span.from }
  }
}

// A swing's travel goes on the card of the next move, however far off that is. With no move after
// it, it's crane travel.
spec fn is_cause_of_swing(cause: Cause, legs: [Leg], second: Int) -> Bool {
  match cause {
    :travel => (every leg in legs { not leg.kind.is_move or leg.span.to <= second })
      or any move in legs {
        is_next_move(legs, second, move) and move.kind is :load | :unload
      }
    :reshuffles => any move in legs {
      is_next_move(legs, second, move) and move.kind is :reshuffle | :quay_shift
    }
    :unknown => any move in legs {
      is_next_move(legs, second, move) and not move.kind.is_complete
    }
    :trucks | :stoppages => false
  }
}

// This gives the README's rules apart from the code's tables, so that a slip there is caught.
spec fn is_cause_at(cause: Cause, legs: [Leg], second: Int, activity: Activity) -> Bool {
  match activity {
    :waiting_for_truck => cause == :trucks
    :standing_still => cause == :stoppages
    :loading | :unloading => cause == :travel
    :reshuffling | :shifting_on_quay => cause == :reshuffles
    :no_signal | :carrying_unclassified => cause == :unknown
    :swinging_empty => is_cause_of_swing(cause, legs, second)
  }
}

// Every second is on exactly one card.
pub spec fn follow_activities(legs: [Leg], activities: [Activity], causes: [Cause]) -> Bool {
  causes.size == activities.size
    and every second, cause in causes { is_cause_at(cause, legs, second, activities[second]) }
}

// The result has an entry for each second of the log.
pub fn of_each_second(log: [Reading?], legs: [Leg], activities: [Activity]) -> List<Cause> {
  proved require are_in_order(log, legs) and cover_what_was_heard(log, legs)
  proved require mark_lost_seconds(log, activities) and mark_standstills(log, activities)
  proved require mark_travel(log, legs, activities)

  claim follow_activities(legs, activities, result)

  // This goes backward, so that a swing comes after the move that it leads to.
  var causes = List.filled(log.size, Cause.unknown), of_travel = Cause.travel
  for index, leg in reverse legs {
    // The seconds from `done_from` on have their causes, and a swing just before it gets
    // `of_travel`.
    spec done_from = if index < legs.size { legs[index].span.from } else { log.size }

    invariant is_cause_of_swing(of_travel, legs, done_from)
    invariant causes.size == log.size and every second, cause in causes {
      if second < done_from {
        cause == :unknown
      } else {
        is_cause_at(cause, legs, second, activities[second])
      }
    }

    of_travel = cause_of_travel(leg.kind) else of_travel
    for second in leg.span.from..leg.span.to {
      causes[second] = cause_of(activities[second], of_travel)
    }
  }

  causes
}
