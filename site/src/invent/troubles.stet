// Decides what goes wrong in a made-up shift.
import random { Rng }
import ../rules/signals { Reading }

// Every shift has a little of each trouble, and a lot of one.
pub table Trouble | misstowed: F64 | jobs_short_of_trucks: Int | gust_minutes: Int {
  truck_shortage  | 0.10           | 30                        | 0
  bad_stowage     | 0.58           | 7                         | 0
  high_wind       | 0.10           | 10                        | 14
}

// What holds up one job, in seconds. `parked` comes before it, and `jammed` as its box is gripped.
pub data Holdup { truck_late: Int = 0, parked: Int = 0, jammed: Int = 0 }

pub const meal_break = 20 * 60

// The result has a holdup for each job.
pub fn holdups(edit rng: Rng, trouble: Trouble, job_count: Size) -> List<Holdup> {
  var all = List.filled(job_count, Holdup {})
  for edit holdup in all {
    if rng.chance(0.25) { holdup.truck_late = rng.between(12, 55) }
    if rng.chance(0.01) { holdup.jammed = rng.between(60, 200) }
  }

  shortage_start = rng.between(job_count / 10, job_count - trouble.jobs_short_of_trucks - 5)
  for job in shortage_start..shortage_start + trouble.jobs_short_of_trucks {
    if rng.chance(0.85) { all[job].truck_late = rng.between(45, 190) }
  }

  all[job_count / 2].parked += meal_break + rng.between(0, 200)

  // The wind comes in three gusts, and the driver fits in a couple of jobs between them.
  first_gust = rng.between(job_count * 6 / 10, job_count * 9 / 10)
  gust_seconds = trouble.gust_minutes * rng.between(55, 65)
  for gust in 0..3 { all[first_gust + 2 * gust].parked += gust_seconds }
  all
}

// The radio drops out once in each sixth of the shift, by turns for a moment and for a long while.
pub fn lose_signals(edit rng: Rng, edit log: List<Reading?>) {
  dropouts = 6
  part = log.size / dropouts
  for n in 0..dropouts {
    seconds = if n % 2 == 0 { rng.between(4, 11) } else { rng.between(25, 110) }
    start = n * part + rng.below(part - seconds)
    for second in start..start + seconds { log[second] = none }
  }
}
