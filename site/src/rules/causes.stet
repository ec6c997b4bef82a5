// What a second can be put down to, which card that's counted on, and who answers for it.

// Each cause has a card.
pub type Cause = trucks | reshuffles | stoppages | travel | unknown

pub type Party = terminal | ship | weather | not_settled

// Why the hook stopped.
pub table Reason | cause: Cause | party: Party {
  late_truck     | :trucks      | :terminal
  crane_fault    | :stoppages   | :terminal
  meal_break     | :stoppages   | :terminal
  ships_gear     | :stoppages   | :ship
  high_wind      | :stoppages   | :weather
  none_given     | :stoppages   | :not_settled
}

// What one second is put down to. `unknown` is for a lost second or an incomplete move.
pub type Charge = stop(Reason) | crane_travel | reshuffle | quay_shift | unknown

// Other claims use these two methods, so each gives the README's table apart from the one above.
pub fn Charge.cause(self) -> Cause {
  claim match result {
    :trucks => self == :stop(:late_truck)
    :stoppages => self is :stop(reason) and reason != :late_truck
    :travel => self == :crane_travel
    :reshuffles => self is :reshuffle | :quay_shift
    :unknown => self == :unknown
  }

  match self {
    :stop(reason) => reason.cause
    :crane_travel => :travel
    :reshuffle | :quay_shift => :reshuffles
    :unknown => :unknown
  }
}

pub fn Charge.party(self) -> Party {
  claim match result {
    :terminal =>
      self is :stop(:late_truck | :crane_fault | :meal_break) | :crane_travel | :quay_shift
    :ship => self is :stop(:ships_gear) | :reshuffle
    :weather => self == :stop(:high_wind)
    :not_settled => self is :stop(:none_given) | :unknown
  }

  match self {
    :stop(reason) => reason.party
    :crane_travel | :quay_shift => :terminal
    :reshuffle => :ship
    :unknown => :not_settled
  }
}

// How many of these seconds are on a cause's card.
pub spec fn seconds_on(cause: Cause, seconds: [Charge]) -> Int {
  seconds.count(it => it.cause() == cause)
}
