// The boxes an hour between two cursors. Unlike the moves an hour, they count no reshuffles.
import ./account { Account }
import ./causes { Charge }
import ./span { Span }
import ./totals { an_hour, count_between, seconds_left_out }

// A rate is none if no time is left to divide by.
pub data Rates { gross: F64?, net: F64? }

pub fn between(account: Account, cursors: Span) -> Rates {
  require cursors.to <= account.shift.log.size

  shift = account.shift
  boxes = count_between(shift, cursors, :load) + count_between(shift, cursors, :unload)
  known = cursors.seconds() - seconds_left_out(shift, cursors)
  excused = account.charges[cursors.from..cursors.to].count(is_excused)
  Rates { gross: an_hour(boxes, known), net: an_hour(boxes, known - excused) }
}

fn is_excused(charge: Charge) -> Bool {
  charge.party() is :ship | :weather or charge == :stop(:meal_break)
}
