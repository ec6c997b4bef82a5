// What the crane reports. A log is a `[Reading?]` with an entry for each second of the shift, and
// that entry is none if the signal was lost.

// `trolley` is in centimeters from the quay's edge, and is positive over the water. `hoist` is the
// hook's height in centimeters above the quay, and is negative deep in the hold.
pub data Reading { trolley: Int, hoist: Int, is_locked: Bool }

pub type Side = quay | ship

pub fn Reading.side(self) -> Side {
  if @trolley > 0 { :ship } else { :quay }
}

// The truck lanes lie between these trolley positions, which are both part of them.
const lanes_from = -2200
const lanes_to = -600

// Where the hook is, from the land to the water.
pub type Zone = behind_lanes | over_lanes | quays_edge | over_ship

pub fn Reading.zone(self) -> Zone {
  if @side() == :ship { return :over_ship }
  if @trolley < lanes_from { return :behind_lanes }
  if @trolley <= lanes_to { :over_lanes } else { :quays_edge }
}

// Nothing is heard before the log begins or after it ends.
pub fn reading_at(log: [Reading?], second: Int) -> Reading? {
  claim result == (log.get(second) else none)

  if 0 <= second < log.size { log[second] } else { none }
}

// Whether the lock is known to have been in this state.
pub fn lock_is(log: [Reading?], second: Int, is_locked: Bool) -> Bool {
  reading_at(log, second) is some(reading) and reading.is_locked == is_locked
}
