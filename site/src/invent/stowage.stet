// Makes up the boxes in a bay, and the order in which the crane works them.
import random { Rng }
import ./bay { Bay, Job, Place, lane_count, paint_count, row_count, tier_count }

pub data Stowage { on_arrival: Bay, jobs: List<Job> }

// The bay as it will be after the jobs so far.
type Planner { rng: Rng, bay: Bay, jobs: List<Job> = [] }

// `misstowed` is the chance that a box in the way is bound for another port, and so stays aboard.
pub fn invent(take rng: Rng, misstowed: F64) -> Stowage {
  on_arrival = arriving_bay(edit rng)
  var planner = Planner { rng, bay: on_arrival }
  planner.discharge(misstowed)
  planner.load()
  Stowage { on_arrival, jobs: planner.jobs }
}

// The first row arrives nearly empty, so that there's somewhere to put the first reshuffled boxes.
fn arriving_bay(edit rng: Rng) -> Bay {
  var stacks = List<List<Int>>()
  for row in 0..row_count {
    height = if row == 0 { 2 } else { rng.between(tier_count - 2, tier_count) }
    stacks.push(List.filled_by(height, _ => rng.below(paint_count)))
  }

  Bay { stacks }
}

fn Planner.discharge(edit self, misstowed: F64) {
  for row in 1..row_count {
    staying = @rng.between(0, 2)
    while @bay.stacks[row].size > staying {
      tier = @bay.stacks[row].size - 1
      is_in_the_way = tier > staying and @rng.chance(misstowed)
      aboard = if is_in_the_way { @free_slot_before(row) } else { none }
      to = aboard else @any_lane()
      @add(Job { from: :slot(row, tier), to, paint: @bay.stacks[row][tier] })
    }
  }
}

// The rows before this one have been discharged, so a box that's put there won't be moved again.
fn Planner.free_slot_before(self, row: Int) -> Place? {
  lowest = try List.filled_by(row, other => other).min_by(other => @bay.stacks[other].size)
  tier = @bay.stacks[lowest].size
  if tier < tier_count { Place.slot(lowest, tier) } else { none }
}

// The ship is loaded a tier at a time, from the far side, so that no box is lifted over a new one.
fn Planner.load(edit self) {
  for tier in 0..tier_count - 1 {
    for row in reverse 0..row_count {
      if @bay.stacks[row].size != tier { continue }
      if @rng.chance(0.015) { @swap_trucks() }
      from = @any_lane()
      paint = @rng.below(paint_count)
      @add(Job { from, to: :slot(row, tier), paint })
    }
  }
}

// Now and then the wrong box arrives, and the crane passes it to a truck in another lane.
fn Planner.swap_trucks(edit self) {
  paint = @rng.below(paint_count)
  @add(Job { from: :lane(0), to: :lane(lane_count - 1), paint })
}

fn Planner.any_lane(edit self) -> Place { :lane(@rng.below(lane_count)) }

fn Planner.add(edit self, job: Job) {
  @bay.lift(job)
  @bay.land(job)
  @jobs.push(job)
}

test "each job takes the top box of a stack, and lands it on top of one that has room" (seed: u8) {
  stowage = invent(random.new(seed), 0.4)
  var bay = stowage.on_arrival
  for job in stowage.jobs {
    if job.from is :slot(row, tier) {
      expect tier == bay.stacks[row].size - 1 and bay.stacks[row][tier] == job.paint
    }

    bay.lift(job)
    if job.to is :slot(row, tier) { expect tier == bay.stacks[row].size and tier < tier_count }
    bay.land(job)
  }
}
