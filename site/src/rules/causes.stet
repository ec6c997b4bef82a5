// Puts each second of a shift down to one cause, which is the card that it's counted on.
import ./activities { Activity }

// The plan allows each cause so many seconds for every box that's booked, and so many for the
// shift.
pub table Cause | each_box: Int | each_shift: Int {
  trucks        | 6             | 0
  reshuffles    | 0             | 0
  stoppages     | 0             | 1200
  travel        | 93            | 0
  unknown       | 0             | 0
}

table cause_of(activity: Activity) -> Cause {
  :waiting_for_truck                        => :trucks
  :reshuffling or :shifting_on_quay         => :reshuffles
  :standing_still                           => :stoppages
  :loading or :unloading or :swinging_empty => :travel
  :carrying_unclassified or :no_signal      => :unknown
}

// This gives the README's rules apart from the table above, so that a slip there is caught.
spec fn is_put_down_to(activity: Activity, cause: Cause) -> Bool {
  match cause {
    :trucks => activity == :waiting_for_truck
    :reshuffles => activity is :reshuffling | :shifting_on_quay
    :stoppages => activity == :standing_still
    :travel => activity is :loading | :unloading | :swinging_empty
    :unknown => activity is :no_signal | :carrying_unclassified
  }
}

// Every second is on exactly one card.
pub spec fn follow_activities(activities: [Activity], causes: [Cause]) -> Bool {
  causes.size == activities.size
    and every second in 0..causes.size { is_put_down_to(activities[second], causes[second]) }
}

pub fn of_each_second(activities: [Activity]) -> List<Cause> {
  claim follow_activities(activities, result)

  activities.map(cause_of)
}
