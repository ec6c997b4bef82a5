// Compares a shift with its plan, to say why the ship left late.
import ./account { Account }
import ./causes { Cause, seconds_on }
import ./legs
import ./shift { Shift }

// The plan, in seconds.
pub const travel_each_box = 93
pub const wait_each_box = 6
pub const break_each_shift = 1200

// This gives the README's plan apart from the code's, so that a slip there is caught.
spec fn planned_for(cause: Cause, shift: Shift, boxes_booked: Size) -> Int {
  counted = min(complete_loads_and_unloads(shift), boxes_booked)
  match cause {
    :travel => 93 * counted
    :unknown => 93 * (boxes_booked - counted)
    :trucks => 6 * boxes_booked
    :stoppages => 20 * 60
    :reshuffles => 0
  }
}

spec fn complete_loads_and_unloads(shift: Shift) -> Int {
  shift.legs.count(leg => leg.kind == :load or leg.kind == :unload)
}

// The second of the shift at which the last box should have been aboard.
pub fn due(boxes_booked: Size) -> Int {
  claim result == (93 + 6) * boxes_booked + 20 * 60

  (travel_each_box + wait_each_box) * boxes_booked + break_each_shift
}

// The delay. The ship leaves when the log ends, so this is negative if it left early.
pub fn seconds_late(shift: Shift, boxes_booked: Size) -> Int {
  claim due(boxes_booked) + result == shift.log.size

  shift.log.size - due(boxes_booked)
}

// The boxes that were booked, by whether there's a complete load or unload to show for them.
pub data Boxes { heard: Size, others: Size }

pub fn count_boxes(shift: Shift, boxes_booked: Size) -> Boxes {
  claim result.heard == min(complete_loads_and_unloads(shift), boxes_booked)
  claim result.heard + result.others == boxes_booked

  heard = min(shift.legs.count(leg => leg.kind is :load | :unload), boxes_booked)
  Boxes { heard, others: boxes_booked - heard }
}

fn allowance(cause: Cause, boxes: Boxes) -> Int {
  match cause {
    :trucks => wait_each_box * (boxes.heard + boxes.others)
    :reshuffles => 0
    :stoppages => break_each_shift
    :travel => travel_each_box * boxes.heard
    :unknown => travel_each_box * boxes.others
  }
}

pub data Overrun { cause: Cause, planned: Int, actual: Int }

// This is negative if the cause took less time than the plan allowed.
pub fn Overrun.seconds(self) -> Int {
  claim @planned + result == @actual

  @actual - @planned
}

// The result has each cause, with the one that cost the most first.
pub fn overruns(account: Account, boxes_booked: Size) -> List<Overrun> {
  spec shift = account.shift
  claim is_permutation(result.map(overrun => overrun.cause), Cause.all)
  claim every overrun in result {
    overrun.actual == seconds_on(overrun.cause, account.charges)
      and overrun.planned == planned_for(overrun.cause, shift, boxes_booked)
  }

  // The driver is allowed no time for a move that wasn't heard whole, and a box that wasn't booked
  // takes none from any card.
  claim every overrun in result {
    overrun.planned >= 0
      and if overrun.cause == :travel {
        overrun.planned
          <= 93 * shift.legs.count(leg => legs.is_seen_whole(shift.log, leg.span, true))
      }
  }

  claim every i in 1..result.size { result[i - 1].seconds() >= result[i].seconds() }

  // Together they explain the whole delay, to the second.
  claim result.sum(overrun => overrun.actual - overrun.planned) == seconds_late(shift, boxes_booked)

  boxes = count_boxes(account.shift, boxes_booked)
  var found = Cause.all.map(cause => Overrun { cause, planned: allowance(cause, boxes), actual: 0 })
  for done, charge in account.charges {
    invariant found.sum(overrun => overrun.actual - overrun.planned) == done - due(boxes_booked)
    invariant every overrun in found {
      overrun.actual == seconds_on(overrun.cause, account.charges[..done])
    }

    found[Int(charge.cause())].actual += 1
  }

  found.sorted_by(overrun => -overrun.seconds())
}
