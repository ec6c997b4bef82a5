// Puts each second of a shift down to one cause, which is the card that it's counted on.
import ./activities { Activity }
import ./legs { Leg }

// The plan allows each cause so many seconds for every box that's booked, and so many for the
// shift.
pub table Cause | each_box: Int | each_shift: Int {
  trucks        | 6             | 0
  reshuffles    | 0             | 0
  stoppages     | 0             | 1200
  travel        | 93            | 0
  unknown       | 0             | 0
}

table cause_of(activity: Activity) -> Cause {
  :waiting_for_truck                        => :trucks
  :reshuffling or :shifting_on_quay         => :reshuffles
  :standing_still                           => :stoppages
  :loading or :unloading or :swinging_empty => :travel
  :carrying_unclassified or :no_signal      => :unknown
}

// No other move comes between this second and that one.
spec fn is_next_move(legs: [Leg], second: Int, move: Leg) -> Bool {
  move.kind.is_move and second < move.span.to and every other in legs {
    if other.kind.is_move and second < other.span.to { move.span.from <= other.span.from }
  }
}

// A swing's travel goes on the card of the next move, however far off that is. With no move after
// it, it's crane travel.
spec fn is_cause_of_swing(cause: Cause, legs: [Leg], second: Int) -> Bool {
  match cause {
    :travel => (every leg in legs { not leg.kind.is_move or leg.span.to <= second })
      or any move in legs { is_next_move(legs, second, move) and move.kind is :load | :unload }
    :reshuffles =>
      any move in legs { is_next_move(legs, second, move) and move.kind is :reshuffle | :quay_shift }
    :unknown => any move in legs { is_next_move(legs, second, move) and not move.kind.is_complete }
    :trucks | :stoppages => false
  }
}

// Every second is on exactly one card. This gives the README's rules apart from the code's table,
// so that a slip there is caught.
pub spec fn follow_activities(legs: [Leg], activities: [Activity], causes: [Cause]) -> Bool {
  causes.size == activities.size and every second, cause in causes {
    match activities[second] {
      :waiting_for_truck => cause == :trucks
      :standing_still => cause == :stoppages
      :loading | :unloading => cause == :travel
      :reshuffling | :shifting_on_quay => cause == :reshuffles
      :no_signal | :carrying_unclassified => cause == :unknown
      :swinging_empty => is_cause_of_swing(cause, legs, second)
    }
  }
}

pub fn of_each_second(legs: [Leg], activities: [Activity]) -> List<Cause> {
  claim follow_activities(legs, activities, result)

  activities.map(cause_of)
}
