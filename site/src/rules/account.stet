// A shift, together with the reason for each of its stops.
import ./activities { is_stoppage, is_truck_wait }
import ./causes { Charge, Reason }
import ./charges { first_reason }
import ./shift { Shift }
import ./signals { lock_is }
import ./stops { Stop }

// `reasons` has an entry for each stop, and `charges` for each second. Those are the shift's
// `first_charges`, with each stop put down to the reason that it has here.
pub type Account {
  pub readonly shift: Shift,
  pub readonly reasons: List<Reason>,
  pub readonly charges: List<Charge>,
}
  claim @reasons.size == @shift.stops.size and @charges.size == @shift.log.size
  // A stop's seconds are put down to its reason.
  claim every index, stop in @shift.stops {
    every second in stop.span.from..stop.span.to {
      if @shift.activities[second].is_standstill() { @charges[second] == :stop(@reasons[index]) }
    }
  }
  // No reason reaches any other second, even one that was lost in the middle of its stop.
  claim every second, activity in @shift.activities {
    activity.is_standstill() or @charges[second] == @shift.first_charges[second]
  }

pub fn Account.new(take shift: Shift, take reasons: List<Reason>) -> Account {
  require reasons.size == shift.stops.size
  claim identical(result.shift, shift) and result.reasons == reasons

  var charges = shift.first_charges
  for index, stop in shift.stops {
    for second in stop.span.from..stop.span.to {
      if shift.activities[second].is_standstill() { charges[second] = :stop(reasons[index]) }
    }
  }

  Account { shift, reasons, charges }
}

// The ship and the weather never answer for a lost second, or for a stop that the planner didn't
// put down to them. The weather answers for nothing but stops.
pub proof fn is_fair_to_ship_and_weather(account: Account, second: Size) {
  spec shift = account.shift

  require second < shift.log.size and account.charges[second].party() is :ship | :weather

  spec is_weather = account.charges[second].party() == :weather
  claim shift.log[second] is not none
  claim if is_weather or is_truck_wait(shift.log, second) or is_stoppage(shift.log, second) {
    any index, stop in shift.stops {
      stop.span.has(second)
        and account.reasons[index] == if is_weather { :high_wind } else { :ships_gear }
    }
  }
}

// The ship never answers for empty travel to or from a stop behind the lanes, whatever its reason.
// `stood` is any of that stop's seconds, and no box was heard on the hook from there to `second`.
// The lanes' far edge is written out as -2200 on purpose, apart from `Reading.zone`, so that a slip
// there is caught.
pub proof fn spares_ship_trips_to_park(account: Account, stop: Stop, stood: Size, second: Size) {
  spec shift = account.shift

  require shift.stops.has(stop) and stop.place.trolley < -2200
  require stop.span.has(stood)
    and shift.activities.get(stood) is some(:waiting_for_truck | :standing_still)
  require shift.activities.get(second) is some(:swinging_empty)
  require every between in min(stood, second)..=max(stood, second) {
    not lock_is(shift.log, between, true)
  }

  claim account.charges[second].party() != :ship
}

// The moves an hour are worked out from the shift alone. No reason takes a second on to the "Not
// known" card or off it, so the time that they leave out is still that card's.
pub proof fn keeps_what_is_not_known(account: Account, second: Size) {
  require second < account.shift.log.size
  claim (account.charges[second].cause() == :unknown)
    == (account.shift.first_charges[second] == :unknown)
}

// The reason that each stop has until the planner gives it another.
pub fn first_reasons(shift: Shift) -> List<Reason> {
  claim result.size == shift.stops.size
  claim every index, stop in shift.stops {
    result[index]
      == if is_truck_wait(shift.log, stop.span.from) { :late_truck } else { :none_given }
  }

  shift.stops.map(stop => first_reason(shift.activities[stop.span.from]))
}
