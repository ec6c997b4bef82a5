// The boxes an hour between two cursors. Unlike the moves an hour, they count no reshuffles.
import ./account { Account }
import ./causes { Charge }
import ./span { Span }
import ./totals { an_hour, count_between, is_rate, seconds_known, seconds_left_out }

// A rate is none if no time is left to divide by.
pub data Rates { gross: F64?, net: F64? }

// This lists what stays in the net time, where the code lists what's left out.
spec fn net_seconds(account: Account, cursors: Span) -> Int {
  range_list(cursors.from, cursors.to).count(second => {
    account.charges.get(second)
      is some(:crane_travel | :quay_shift | :stop(:late_truck | :crane_fault | :none_given))
  })
}

pub fn between(account: Account, cursors: Span) -> Rates {
  require cursors.to <= account.shift.log.size

  spec moved =
    count_between(account.shift, cursors, :load) + count_between(account.shift, cursors, :unload)
  claim is_rate(result.gross, moved, seconds_known(account.shift, cursors))
  claim is_rate(result.net, moved, net_seconds(account, cursors))

  shift = account.shift
  boxes = count_between(shift, cursors, :load) + count_between(shift, cursors, :unload)
  known = cursors.seconds() - seconds_left_out(shift, cursors)
  excused = account.charges[cursors.from..cursors.to].count(is_excused)
  prove known - excused == net_seconds(account, cursors)
  Rates { gross: an_hour(boxes, known), net: an_hour(boxes, known - excused) }
}

fn is_excused(charge: Charge) -> Bool {
  charge.party() is :ship | :weather or charge == :stop(:meal_break)
}
