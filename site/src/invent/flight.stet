// Works out the hook's path from one point to another. A good driver starts the trolley before the
// hoist has finished, and lowers before the trolley has stopped, which is what makes an arc.
import ./bay { Bay, Point, box_height, box_width, row_count, row_x }

// Nothing travels sideways below this height, which clears the trucks and the ship's side.
const lowest_travel = 600
const least_clearance = 60
const cruising_clearance = 260

// A hook this near to where it starts or lands is still sliding between its neighbors.
const guide_slack = 8

// The hoist rises to `peak`. The trolley starts `early_run` seconds before it gets there, and the
// hoist starts down `early_drop` seconds before the trolley stops.
type Flight {
  from: Point,
  to: Point,
  peak: Int,
  is_laden: Bool,
  early_run: Int = 0,
  early_drop: Int = 0,
}

// The result has the hook's place at each second after it leaves `from`, and ends with `to`.
pub fn fly(bay: Bay, from: Point, to: Point, is_laden: Bool) -> List<Point> {
  obstacle = highest_between(bay, min(from.x, to.x), max(from.x, to.x))
  peak = max(obstacle + hanging(is_laden) + cruising_clearance, max(from.y, to.y))
  var flight = Flight { from, to, peak, is_laden }
  while flight.early_run < flight.rise_seconds() {
    bolder = Flight { ..flight, early_run: flight.early_run + 1 }
    if not bolder.is_clear(bay) { break }
    flight = bolder
  }

  while flight.early_drop < flight.run_seconds() / 2 {
    bolder = Flight { ..flight, early_drop: flight.early_drop + 1 }
    if not bolder.is_clear(bay) { break }
    flight = bolder
  }

  flight.path()
}

// The last few meters down to a truck.
pub fn lower(from: Point, to: Point) -> List<Point> {
  seconds = 5
  List.filled_by(seconds, n => Point { x: to.x, y: from.y + eased(to.y - from.y, n + 1, seconds) })
}

fn hanging(is_laden: Bool) -> Int {
  if is_laden { box_height } else { 0 }
}

// The top of the highest thing under a box whose middle is anywhere from `left` to `right`.
fn highest_between(bay: Bay, left: Int, right: Int) -> Int {
  var highest = lowest_travel
  for row in 0..row_count {
    if left - box_width < row_x(row) < right + box_width {
      highest = max(highest, bay.stack_top(row))
    }
  }

  highest
}

fn Flight.hoist_speed(self) -> Int {
  if @is_laden { 55 } else { 100 }
}

fn Flight.rise_seconds(self) -> Int { seconds_for(@peak - @from.y, @hoist_speed()) }

fn Flight.run_seconds(self) -> Int { seconds_for((@to.x - @from.x).abs(), 140) }

fn Flight.drop_seconds(self) -> Int { seconds_for(@peak - @to.y, @hoist_speed()) }

// `speed` is in centimeters a second. Speeding up and slowing down add a little.
fn seconds_for(distance: Int, speed: Int) -> Int {
  if distance == 0 { 0 } else { distance / speed + 3 }
}

fn Flight.path(self) -> List<Point> {
  (rise, run, drop) = (@rise_seconds(), @run_seconds(), @drop_seconds())
  run_start = rise - @early_run
  drop_start = max(rise, run_start + run - @early_drop)
  seconds = max(rise, max(run_start + run, drop_start + drop))
  List.filled_by(seconds, n => Point {
    x: @from.x + eased(@to.x - @from.x, n + 1 - run_start, run),
    y: @from.y
      + eased(@peak - @from.y, n + 1, rise)
      - eased(@peak - @to.y, n + 1 - drop_start, drop),
  })
}

fn Flight.is_clear(self, bay: Bay) -> Bool {
  @path().all(point => {
    (point.x - @from.x).abs() <= guide_slack
      or (point.x - @to.x).abs() <= guide_slack
      or point.y - hanging(@is_laden) >= highest_between(bay, point.x, point.x) + least_clearance
  })
}

// How much of a distance has been covered after `elapsed` of its `seconds`, starting and ending
// gently.
fn eased(distance: Int, elapsed: Int, seconds: Int) -> Int {
  if elapsed <= 0 { return 0 }
  if elapsed >= seconds { return distance }
  distance * elapsed * elapsed * (3 * seconds - 2 * elapsed) / (seconds * seconds * seconds)
}
