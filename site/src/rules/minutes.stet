// Rounds the delay and its parts to whole minutes, so that they still add up.
import ./account { Account }
import ./answers
import ./delay

// Half a minute goes up.
pub fn nearest(seconds: Int) -> Int {
  claim -30 < 60 * result - seconds <= 30

  (seconds + 30).floor_div(60)
}

// `parts` are in seconds, and the result has each of them in minutes.
pub fn share_out(parts: [Int]) -> List<Int> {
  claim result.size == parts.size

  // They add up to the whole, to its nearest minute.
  claim -30 < 60 * result.sum() - parts.sum() <= 30

  // Nobody gains or loses a whole minute, so nobody is given a minute for no time at all.
  claim every i, seconds in parts { -60 < 60 * result[i] - seconds < 60 }

  // Passing a minute from one part to another would bring them no closer. Where it would leave them
  // just as close, the earlier one has it.
  claim every from in 0..parts.size {
    every to in 0..parts.size {
      (60 * result[from] - parts[from]) + (parts[to] - 60 * result[to]) + Int(to < from) <= 60
    }
  }

  // A part that took longer never reads as less.
  claim every longer in 0..parts.size {
    every shorter in 0..parts.size {
      if parts[longer] > parts[shorter] { result[longer] >= result[shorter] }
    }
  }

  var minutes = parts.map(seconds => seconds.floor_div(60))
  positions = List.filled_by(parts.size, index => index)
  whole = nearest(parts.sum())
  while minutes.sum() < whole {
    shortest = positions.min_by(i => 60 * minutes[i] - parts[i]) else panic("there are no parts")
    minutes[shortest] += 1
  }

  minutes
}

// Whatever the reasons, the rounded cards add up to the rounded delay, and so do the four figures.
pub proof fn add_up_to_delay(account: Account, boxes_booked: Size, parts: List<Int>) {
  require parts == delay.overruns(account, boxes_booked).map(overrun => overrun.seconds())
    or parts == answers.for_delay(account, boxes_booked).map(answer => answer.over_plan)

  spec late = delay.seconds_late(account.shift, boxes_booked)
  claim -30 < 60 * share_out(parts).sum() - late <= 30

  prove parts.sum() == late
}
