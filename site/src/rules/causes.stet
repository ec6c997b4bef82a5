// What a second can be put down to, which card that's counted on, and who answers for it.

// Each cause has a card.
pub type Cause = trucks | reshuffles | stoppages | travel | unknown

pub type Party = terminal | ship | weather | not_settled

// Why the hook stopped.
pub table Reason | cause: Cause | party: Party {
  late_truck     | :trucks      | :terminal
  crane_fault    | :stoppages   | :terminal
  meal_break     | :stoppages   | :terminal
  ships_gear     | :stoppages   | :ship
  high_wind      | :stoppages   | :weather
  none_given     | :stoppages   | :not_settled
}

// What one second is put down to. `unknown` is for a lost second or an incomplete move.
pub type Charge = stop(Reason) | load_or_unload | reshuffle | quay_shift | unknown

pub fn Charge.cause(self) -> Cause {
  match self {
    :stop(reason) => reason.cause
    :load_or_unload => :travel
    :reshuffle | :quay_shift => :reshuffles
    :unknown => :unknown
  }
}

pub fn Charge.party(self) -> Party {
  match self {
    :stop(reason) => reason.party
    :load_or_unload | :quay_shift => :terminal
    :reshuffle => :ship
    :unknown => :not_settled
  }
}
