// The overview's stacked columns, as SVG paths that are measured in seconds across and from 0 to
// -100 upward.
import ../rules/activities { Activity }
import ../rules/totals

// The result has a path for each activity, in the order of `Activity.all`.
pub fn stacked(seconds: [Activity], column_seconds: Int) -> List<Text> {
  var paths: List<Text> = List.filled(Activity.all.size, "")
  for from in 0..seconds.size by column_seconds {
    to = min(from + column_seconds, seconds.size)
    right = to - (to - from) / 10
    var below = 0
    for i, share in totals.time_spent(seconds[from..to]) {
      if share.seconds == 0 { continue }
      bottom = level(below, to - from)
      below += share.seconds
      paths[i].add("M{from} {bottom}H{right}V{level(below, to - from)}H{from}Z")
    }
  }

  paths
}

fn level(part: Int, whole: Int) -> Int { -100 * part / whole }

test "each column is full, even a last one that's short" {
  seconds = List.filled(5, Activity.waiting_for_truck) + List.filled(17, Activity.loading)
  paths = stacked(seconds, 20)
  expect paths[Int(Activity.loading)] == "M0 0H18V-75H0ZM20 0H22V-100H20Z"
  expect paths[Int(Activity.waiting_for_truck)] == "M0 -75H18V-100H0Z"
  expect paths.count(path => path.is_empty()) == 7
}
