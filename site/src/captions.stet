// Describes one leg in words.
import ./invent/bay
import ./rules/legs { Leg }
import ./rules/signals { Reading, reading_at }

// Moves and swings are numbered separately, each from 1.
pub fn name(all: [Leg], index: Size) -> Text {
  is_move = all[index].kind.is_move
  number = all[..index + 1].count(leg => leg.kind.is_move == is_move)
  "{if is_move { "Move" } else { "Swing" }} {number}"
}

// Where a complete leg went, or what's missing from an incomplete one.
pub fn route(log: [Reading?], all: [Leg], index: Size) -> Text {
  leg = all[index]
  if leg.kind.is_complete
      and reading_at(log, leg.span.from) is some(first)
      and reading_at(log, leg.span.to) is some(last) {
    return "{place(first)} → {place(last)}"
  }

  missing = "Missing {missing_parts(log, leg).join(" and ")}"
  others = possible_other_parts(all, index)
  if others.is_empty() { missing } else { "{missing} (may be the same as {others.join(" or ")})" }
}

// Moves and swings take turns, unless a long gap came between two. Then the signals can't tell
// whether those are one or two.
fn possible_other_parts(all: [Leg], index: Size) -> List<Text> {
  var names = List<Text>()
  for other in [index - 1, index + 1] {
    if all.get(other)?.kind.is_move == all[index].kind.is_move { names.push(name(all, other)) }
  }

  names
}

fn missing_parts(log: [Reading?], leg: Leg) -> List<Text> {
  (start, end) = if leg.kind.is_move { ("grip", "release") } else { ("start", "end") }
  lost = log[leg.span.from..leg.span.to].count(entry => entry is none)
  var parts = List<Text>()
  if reading_at(log, leg.span.from - 1) is none { parts.push("its {start}") }
  if lost > 0 { parts.push("{lost}s on the way") }
  if reading_at(log, leg.span.to) is none { parts.push("its {end}") }
  parts
}

// A box is only gripped in a row or a lane, but the hook can stop anywhere.
pub fn stopping_place(reading: Reading) -> Text {
  match reading.zone() {
    :behind_lanes => "Behind the lanes"
    :quays_edge => "Quay's edge"
    :over_lanes | :over_ship => place(reading)
  }
}

// Rows and lanes are both numbered from the quay's edge.
fn place(reading: Reading) -> Text {
  match reading.side() {
    :ship => "Row {nearest(List.filled_by(bay.row_count, bay.row_x), reading.trolley)}"
    :quay => "Lane {nearest(List.filled_by(bay.lane_count, bay.lane_x), reading.trolley)}"
  }
}

fn nearest(positions: [Int], trolley: Int) -> Int {
  distances = positions.map(x => (x - trolley).abs())
  1 + (distances.find_where(it => it == distances.min()) else panic("there are no positions"))
}
