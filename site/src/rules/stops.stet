// Gathers the seconds in which the hook stood into stops, one for each stay in one place.
import ./activities { Activity, is_one_stay, mark_lost_seconds, stays_through }
import ./signals { Reading, reading_at }
import ./span { Span }

// `span` runs from the stop's first second of truck wait or standing still through its last.
// `seconds` counts just such seconds, so it leaves out any that were lost.
pub data Stop { span: Span, seconds: Int, place: Reading }

// No second is in two stops.
pub spec fn are_in_order(activities: [Activity], stops: [Stop]) -> Bool {
  (every stop in stops { stop.span.from < stop.span.to <= activities.size })
    and every later in 0..stops.size {
      every earlier in 0..later { stops[earlier].span.to <= stops[later].span.from }
    }
}

pub spec fn cover_standstills(activities: [Activity], stops: [Stop]) -> Bool {
  every second, activity in activities {
    if activity.is_standstill() {
      any stop in stops { stop.span.has(second) }
    }
  }
}

// A stop begins and ends with a second of standing, and its time is the count of those.
pub spec fn are_timed(activities: [Activity], stops: [Stop]) -> Bool {
  every stop in stops {
    stop.span.from < stop.span.to <= activities.size
      and activities[stop.span.from].is_standstill()
      and activities[stop.span.to - 1].is_standstill()
      and stop.seconds == activities[stop.span.from..stop.span.to].count(it => it.is_standstill())
  }
}

// The hook never left its place during a stop, and one stay is never parted into two stops.
pub spec fn are_whole_stays(log: [Reading?], stops: [Stop]) -> Bool {
  (every stop in stops {
    reading_at(log, stop.span.from) == stop.place
      and is_one_stay(log, stop.span.from, stop.span.to - 1)
  })
    and every i in 1..stops.size {
      not is_one_stay(log, stops[i - 1].span.from, stops[i].span.from)
    }
}

// The result is in time order.
pub fn find(log: [Reading?], activities: [Activity]) -> List<Stop> {
  proved require mark_lost_seconds(log, activities)

  claim are_in_order(activities, result)
  claim cover_standstills(activities, result)
  claim are_timed(activities, result)
  claim are_whole_stays(log, result)

  var stops = List<Stop>()
  for second, activity in activities {
    if not activity.is_standstill() { continue }
    if stops.last() is some(last) and stays_through(log, last.span.to, second + 1, last.place) {
      span = Span { from: last.span.from, to: second + 1 }
      stops[stops.size - 1] = Stop { ..last, span, seconds: last.seconds + 1 }
    } else {
      place = log[second] else panic("a standstill was never heard")
      stops.push(Stop { span: Span { from: second, to: second + 1 }, seconds: 1, place })
    }
  }

  stops
}

// The stops' positions, with the longest first, and the earlier of two that are equally long.
pub fn longest_first(stops: [Stop]) -> List<Size> {
  claim result.size == stops.size and every index in 0..stops.size { result.has(index) }
  claim every index in result { index < stops.size }
  claim every i in 1..result.size {
    stops[result[i - 1]].seconds > stops[result[i]].seconds
      or (stops[result[i - 1]].seconds == stops[result[i]].seconds
        and stops[result[i - 1]].span.from <= stops[result[i]].span.from)
  }

  positions = List.filled_by(stops.size, index => Size(index))
  positions.sorted_by(index => (-stops[index].seconds, stops[index].span.from))
}
