// Makes up one ship's call at the port. The same number always gives the same ship.
import random
import ../rules/signals { Reading }
import ./bay { Bay }
import ./crane { Crane, Lift, Truck }
import ./stowage
import ./troubles { Trouble }

const first_names: List<Text> = ["Atlas", "Rif", "Sebou", "Draa", "Toubkal", "Oriental", "Souss"]
const last_names: List<Text> = ["Cedar", "Argan", "Heron", "Saffron", "Ibis"]

pub type ShipNumber = Int where 1 <= it <= 999_999

// The shift is worked out from `log` alone. The bay, the lifts and the trucks are what really
// happened, and only serve to draw the scenery.
pub data Voyage {
  name: Text,
  boxes_booked: Size,
  log: List<Reading?>,
  on_arrival: Bay,
  lifts: List<Lift>,
  trucks: List<Truck>,
}

pub fn invent(number: ShipNumber) -> Voyage {
  trouble = main_trouble(number)
  plan = stowage.invent(random.stream(number, 0), trouble.misstowed)
  var rng = random.stream(number, 1)
  holdups = troubles.holdups(edit rng, trouble, plan.jobs.size)

  var crane = Crane(random.stream(number, 2), plan.on_arrival)
  for i, job in plan.jobs { crane.work(job, holdups[i]) }
  crane.park(1)

  var log = crane.log
  troubles.lose_signals(edit rng, edit log)
  Voyage {
    name: name_of(number),
    boxes_booked: plan.jobs.count(job => (job.from is :lane(_)) != (job.to is :lane(_))),
    log,
    on_arrival: plan.on_arrival,
    lifts: crane.lifts,
    trucks: crane.trucks,
  }
}

fn main_trouble(number: ShipNumber) -> Trouble { Trouble.all[(number - 1) % Trouble.all.size] }

fn name_of(number: ShipNumber) -> Text {
  "{first_names[(number - 1) % first_names.size]} {last_names[(number - 1) % last_names.size]}"
}

pub fn Voyage.bay_at(self, second: Int) -> Bay {
  var bay = @on_arrival
  for lift in @lifts {
    if lift.span.from <= second { bay.lift(lift.job) }
    if lift.span.to <= second { bay.land(lift.job) }
  }

  bay
}

pub fn Voyage.paint_on_hook(self, second: Int) -> Int? {
  @lifts.first_where(lift => lift.span.has(second))?.job.paint
}
