// A shift, together with the reason for each of its stops.
import ./activities { is_truck_wait }
import ./causes { Charge, Reason }
import ./shift { Shift }

// `reasons` has an entry for each stop, and `charges` for each second.
pub type Account {
  pub readonly shift: Shift,
  pub readonly reasons: List<Reason>,
  pub readonly charges: List<Charge>,
}
  claim @reasons.size == @shift.stops.size and @charges.size == @shift.log.size
  // A stop's seconds are put down to its reason.
  claim every index, stop in @shift.stops {
    every second in stop.span.from..stop.span.to {
      if @shift.activities[second].is_standstill() { @charges[second] == :stop(@reasons[index]) }
    }
  }
  // No reason reaches any other second, even one that was lost in the middle of its stop.
  claim every second, activity in @shift.activities {
    activity.is_standstill() or @charges[second] == @shift.charges[second]
  }

pub fn Account.new(take shift: Shift, take reasons: List<Reason>) -> Account {
  require reasons.size == shift.stops.size
  claim identical(result.shift, shift) and result.reasons == reasons

  var charges = shift.charges
  for index, stop in shift.stops {
    for second in stop.span.from..stop.span.to {
      if shift.activities[second].is_standstill() { charges[second] = :stop(reasons[index]) }
    }
  }

  Account { shift, reasons, charges }
}

// The reason that each stop has until the planner gives it another.
pub fn first_reasons(shift: Shift) -> List<Reason> {
  claim result.size == shift.stops.size
  claim every index, stop in shift.stops {
    result[index]
      == if is_truck_wait(shift.log, stop.span.from) { :late_truck } else { :none_given }
  }

  shift.stops.map(stop => {
    if shift.activities[stop.span.from] == :waiting_for_truck {
      Reason.late_truck
    } else {
      :none_given
    }
  })
}
