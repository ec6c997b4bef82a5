// The ship's bay and the truck lanes beside it, seen from ahead. Lengths are in centimeters, across
// from the quay's edge and up from its surface, as the crane's signals are.

pub const row_count = 14
pub const tier_count = 9
pub const lane_count = 3
pub const paint_count = 6

pub const box_width = 244
pub const box_height = 260
pub const hold_floor = -700
pub const truck_bed = 130

pub data Point { x: Int, y: Int }

pub type Place = slot(row: Int, tier: Int) | lane(Int)

pub fn row_x(row: Int) -> Int { 400 + 255 * row }

pub fn lane_x(lane: Int) -> Int { -900 - 500 * lane }

// The middle of the top of a box that's here, which is where the hook grips it.
pub fn Place.top(self) -> Point {
  match self {
    :slot(row, tier) => Point { x: row_x(row), y: hold_floor + (tier + 1) * box_height }
    :lane(lane) => Point { x: lane_x(lane), y: truck_bed + box_height }
  }
}

// One box to carry. `paint` numbers its color.
pub data Job { from: Place, to: Place, paint: Int }

// Each row is a stack of the boxes' paints, from the bottom up.
pub data Bay { stacks: List<List<Int>> }

pub fn Bay.stack_top(self, row: Int) -> Int { hold_floor + @stacks[row].size * box_height }

pub fn Bay.lift(edit self, job: Job) {
  if job.from is :slot(row, _) { @stacks[row].pop() }
}

pub fn Bay.land(edit self, job: Job) {
  if job.to is :slot(row, _) { @stacks[row].push(job.paint) }
}
