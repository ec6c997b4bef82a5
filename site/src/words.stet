// How the page writes times, and what it calls things.
import ./rules/activities { Activity }
import ./rules/causes { Cause, Party, Reason }
import ./rules/delay { Boxes }
import ./rules/legs { Kind, Leg }
import ./rules/minutes { nearest }

const shift_starts_at = 22 * 3600

// The time of day at this second of the shift, as in "23:05:09".
pub fn clock(second: Int) -> Text { "{clock_minute(second)}:{(second % 60).zero_pad(2)}" }

pub fn clock_minute(second: Int) -> Text {
  minutes = (shift_starts_at + second) / 60
  "{(minutes / 60 % 24).zero_pad(2)}:{(minutes % 60).zero_pad(2)}"
}

// Nothing is rounded, so that the times on the page add up.
pub fn duration(seconds: Int) -> Text {
  (hours, minutes, rest) = (seconds / 3600, seconds / 60 % 60, (seconds % 60).zero_pad(2))
  if hours > 0 { return "{hours}h {minutes.zero_pad(2)}m {rest}s" }
  if minutes > 0 { "{minutes}m {rest}s" } else { "{seconds}s" }
}

pub fn signed_duration(seconds: Int) -> Text {
  if seconds < 0 { "−{duration(-seconds)}" } else { "+{duration(seconds)}" }
}

fn whole_minutes(minutes: Int) -> Text {
  if minutes < 60 { "{minutes}m" } else { "{minutes / 60}h {(minutes % 60).zero_pad(2)}m" }
}

pub fn signed_minutes(minutes: Int) -> Text {
  if minutes < 0 { "−{whole_minutes(-minutes)}" } else { "+{whole_minutes(minutes)}" }
}

pub fn rate(an_hour: F64?) -> Text { an_hour.map(it => it.to_fixed(1)) else "–" }

// An incomplete leg may have begun before it was heard, or gone on afterward.
pub fn leg_duration(leg: Leg) -> Text {
  time = duration(leg.span.seconds())
  if leg.kind.is_complete { time } else { "at least {time}" }
}

pub fn lateness(seconds: Int, in_minutes: Bool = false) -> Text {
  if seconds <= 0 { return "on time" }
  "{if in_minutes { whole_minutes(nearest(seconds)) } else { duration(seconds) }} late"
}

// As in "1 move and 1 swing".
pub fn legs_counted(kinds: [Kind]) -> Text {
  moves = kinds.count(kind => kind.is_move)
  swings = kinds.size - moves
  var parts = List<Text>()
  if moves > 0 { parts.push(moves.with_noun("move", "moves")) }
  if swings > 0 { parts.push(swings.with_noun("swing", "swings")) }
  parts.join(" and ")
}

pub table activity_label(activity: Activity) -> Str {
  :loading               => "Loading"
  :unloading             => "Unloading"
  :reshuffling           => "Reshuffling"
  :shifting_on_quay      => "Truck to truck"
  :swinging_empty        => "Swinging empty"
  :waiting_for_truck     => "Waiting for a truck"
  :standing_still        => "Standing still"
  :carrying_unclassified => "Incomplete move"
  :no_signal             => "No signal"
}

pub table kind_label(kind: Kind) -> Str {
  :load             => "Load"
  :unload           => "Unload"
  :reshuffle        => "Reshuffle"
  :quay_shift       => "Truck to truck"
  :incomplete_move  => "Incomplete move"
  :empty_swing      => "Empty swing"
  :incomplete_swing => "Incomplete swing"
}

pub table cause_label(cause: Cause) -> Str {
  :trucks     => "Truck waits"
  :reshuffles => "Reshuffles"
  :stoppages  => "Stoppages"
  :travel     => "Crane travel"
  :unknown    => "Not known"
}

pub table cause_meaning(cause: Cause) -> Str {
  :trucks     => "Stops for a late truck. Any stop over the truck lanes starts with that reason."
  :reshuffles => "Moving a box within the ship or from truck to truck, and the swing to it, unless that stops behind the lanes."
  :stoppages  => "Stops for a crane fault, a meal break, ship's gear or high wind, or with no reason."
  :travel     => "Complete loads and unloads, the swings to them, any after the last move, and a trip behind the lanes before a reshuffle."
  :unknown    => "Lost seconds, the travel in incomplete moves, and the swings to those moves."
}

pub table reason_label(reason: Reason) -> Str {
  :late_truck  => "Late truck"
  :crane_fault => "Crane fault"
  :meal_break  => "Meal break"
  :ships_gear  => "Ship's gear"
  :high_wind   => "High wind"
  :none_given  => "None given"
}

pub table party_label(party: Party) -> Str {
  :terminal    => "Terminal"
  :ship        => "Ship"
  :weather     => "Weather"
  :not_settled => "Not settled"
}

// Which boxes a cause's allowance is for, in words that follow "planned".
pub fn planned_for(cause: Cause, boxes: Boxes) -> Text {
  (count, having) = match cause {
    :travel => (boxes.heard, "a")
    :unknown => (boxes.others, "no")
    else => return ""
  }

  " for the {count.with_noun("box", "boxes")} booked with {having} complete load or unload, "
    + "at {delay.travel_each_box}s each"
}

expect clock(0) == "22:00:00" and clock(7199) == "23:59:59" and clock(7265) == "00:01:05"
expect [0, 59, 60, 3599, 3605].map(duration) == ["0s", "59s", "1m 00s", "59m 59s", "1h 00m 05s"]
expect signed_duration(-61) == "−1m 01s" and signed_duration(0) == "+0s"
expect lateness(1) == "1s late" and lateness(0) == "on time" and lateness(-9) == "on time"
expect [0, -4, 59, 60, -66].map(signed_minutes) == ["+0m", "−4m", "+59m", "+1h 00m", "−1h 06m"]
expect [-90, 29, 30].map(it => lateness(it, in_minutes: true)) == ["on time", "0m late", "1m late"]
expect legs_counted([:load, :empty_swing]) == "1 move and 1 swing"
expect legs_counted([:load, :incomplete_move]) == "2 moves"
