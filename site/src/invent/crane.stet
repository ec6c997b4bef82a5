// Drives a made-up crane through its jobs, and keeps its log.
import random { Rng }
import ../rules/signals { Reading }
import ../rules/span { Span }
import ./bay { Bay, Job, Place, Point }
import ./flight
import ./troubles { Holdup }

const parking_place = Point { x: -3100, y: 2000 }

// The hook waits this far above where a late truck's box will be.
const hover_height = 420

// A truck pulls in this many seconds before the hook lands, and leaves this long after it has gone.
const truck_margin = 9

// A job as it was really done, from the grip to the release.
pub data Lift { job: Job, span: Span }

// `laden` is the part of the truck's stay for which the box is on it.
pub data Truck { lane: Int, stay: Span, laden: Span, paint: Int }

pub type Crane {
  rng: Rng,
  bay: Bay,
  hook: Point = parking_place,
  is_locked: Bool = false,
  pub readonly log: List<Reading?> = [],
  pub readonly lifts: List<Lift> = [],
  pub readonly trucks: List<Truck> = [],
}

pub fn Crane.new(take rng: Rng, take bay: Bay) -> Crane { Crane { rng, bay } }

pub fn Crane.work(edit self, job: Job, holdup: Holdup) {
  if holdup.parked > 0 { @park(holdup.parked) }
  @land_on(job.from, holdup.truck_late)
  gripped = @log.size
  @is_locked = true
  @bay.lift(job)
  @stand(2 + if job.from is :slot(_, _) { holdup.jammed } else { 0 })

  @land_on(job.to, if job.from is :lane(_) { 0 } else { holdup.truck_late })
  released = @log.size
  @is_locked = false
  @bay.land(job)
  @stand(2)
  @record(Lift { job, span: Span { from: gripped, to: released } })
}

pub fn Crane.park(edit self, seconds: Int) {
  @fly_to(parking_place)
  @stand(seconds)
}

fn Crane.land_on(edit self, place: Place, truck_late: Int) {
  target = place.top()
  if place is :lane(_) and truck_late > 0 {
    @fly_to(Point { ..target, y: target.y + hover_height })
    @stand(truck_late)
    @follow(flight.lower(@hook, target))
  } else {
    @fly_to(target)
  }

  settling = @rng.between(2, 5)
  @stand(settling)
}

fn Crane.record(edit self, lift: Lift) {
  Span { from: gripped, to: released } = lift.span
  paint = lift.job.paint
  if lift.job.from is :lane(lane) {
    stay = around(gripped)
    @trucks.push(Truck { lane, stay, laden: Span { ..stay, to: gripped }, paint })
  }

  if lift.job.to is :lane(lane) {
    stay = around(released)
    @trucks.push(Truck { lane, stay, laden: Span { ..stay, from: released }, paint })
  }

  @lifts.push(lift)
}

fn around(second: Size) -> Span {
  Span { from: max(0, second - truck_margin), to: second + truck_margin }
}

fn Crane.fly_to(edit self, target: Point) { @follow(flight.fly(@bay, @hook, target, @is_locked)) }

fn Crane.follow(edit self, path: [Point]) {
  for point in path {
    @hook = point
    @stand(1)
  }
}

fn Crane.stand(edit self, seconds: Int) {
  @log.grow_by(seconds, Reading { trolley: @hook.x, hoist: @hook.y, is_locked: @is_locked })
}
