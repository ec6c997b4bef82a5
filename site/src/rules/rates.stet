// The three rates between two cursors: the moves an hour, and the gross and net boxes an hour.
// A rate is none if no time is left to divide by.
import ./account { Account }
import ./causes { Charge }
import ./shift { Shift }
import ./span { Span }
import ./totals { complete_moves, count_between }

// Keeping this rate for `seconds` makes just `count`, and there's no rate if there's no time.
spec fn is_rate(rate: F64?, count: Int, seconds: Int) -> Bool {
  pace = rate else return seconds == 0
  seconds > 0 and (pace * F64(seconds) / 3600.0 - F64(count)).abs() <= F64(count) * 1e-12
}

fn an_hour(count: Int, seconds: Int) -> F64? {
  proved require count >= 0 and seconds >= 0
  claim is_rate(result, count, seconds)

  if seconds == 0 { none } else { F64(count) * 3600.0 / F64(seconds) }
}

spec fn seconds_known(shift: Shift, cursors: Span) -> Int {
  range_list(cursors.from, cursors.to)
    .count(second => shift.first_charges.get(second) != Charge.unknown)
}

// The seconds between the cursors that are on the "Not known" card, which no rate counts.
pub fn seconds_left_out(shift: Shift, cursors: Span) -> Int {
  require cursors.to <= shift.log.size
  claim result + seconds_known(shift, cursors) == cursors.seconds()

  shift.first_charges[cursors.from..cursors.to].count(charge => charge.cause() == :unknown)
}

// How many complete moves the crane made in an hour, at the pace that it kept between the cursors.
// This is given no Account, so no reason can change it.
pub fn moves_an_hour(shift: Shift, cursors: Span) -> F64? {
  require cursors.to <= shift.log.size
  claim is_rate(result, complete_moves(shift, cursors), seconds_known(shift, cursors))

  an_hour(complete_moves(shift, cursors), cursors.seconds() - seconds_left_out(shift, cursors))
}

pub data BoxRates { gross: F64?, net: F64? }

// This lists what stays in the net time, where the code lists what's left out.
spec fn net_seconds(account: Account, cursors: Span) -> Int {
  range_list(cursors.from, cursors.to).count(second => {
    account.charges.get(second)
      is some(:crane_travel | :quay_shift | :stop(:late_truck | :crane_fault | :none_given))
  })
}

// Unlike the moves an hour, these count only loads and unloads.
pub fn boxes_an_hour(account: Account, cursors: Span) -> BoxRates {
  require cursors.to <= account.shift.log.size

  spec moved =
    count_between(account.shift, cursors, :load) + count_between(account.shift, cursors, :unload)
  claim is_rate(result.gross, moved, seconds_known(account.shift, cursors))
  claim is_rate(result.net, moved, net_seconds(account, cursors))

  shift = account.shift
  boxes = count_between(shift, cursors, :load) + count_between(shift, cursors, :unload)
  known = cursors.seconds() - seconds_left_out(shift, cursors)
  excused = account.charges[cursors.from..cursors.to].count(is_excused)
  prove known - excused == net_seconds(account, cursors)
  BoxRates { gross: an_hour(boxes, known), net: an_hour(boxes, known - excused) }
}

fn is_excused(charge: Charge) -> Bool {
  charge.party() is :ship | :weather or charge == :stop(:meal_break)
}
