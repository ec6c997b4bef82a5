import random
import ./stowage

test "no box is carried through another, and each arrives where it was sent" {
  plan = stowage.invent(random.new(each(1..=5)), 0.3)
  var bay = plan.on_arrival
  for job in plan.jobs {
    bay.lift(job)
    path = fly(bay, job.from.top(), job.to.top(), true)
    expect path.last() == job.to.top()
    for point in path {
      for row in 0..row_count {
        is_above = (point.x - row_x(row)).abs() < box_width
        expect not is_above or point.y - box_height >= bay.stack_top(row)
      }
    }

    bay.land(job)
  }
}

test "the trolley and the hoist run together where there's room" {
  empty = Bay { stacks: List.filled(row_count, List<Int>()) }
  path = fly(empty, Point { x: -900, y: 390 }, Point { x: 3000, y: 2000 }, true)
  expect path.any(point => -800 < point.x and point.y < 1900)
}

test "a hook that comes back to the same place is lifted clear in between" {
  empty = Bay { stacks: List.filled(row_count, List<Int>()) }
  truck = Point { x: -900, y: 390 }
  expect fly(empty, truck, truck, false).any(point => point.y > lowest_travel)
}
