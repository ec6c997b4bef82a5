// The strip's SVG paths. Across, they're measured in seconds, so they're worked out once for a
// shift, and panning or zooming only changes a viewBox.
import ../rules/signals { Reading }
import ../rules/span { Span }

// A line through one signal, which breaks wherever that was lost. SVG's y runs downward, so the
// values are negated.
pub fn line(log: [Reading?], signal: fn(Reading) -> Int) -> Text {
  values = log.map(entry => entry.map(reading => signal(reading)))
  var path = ""
  for second, entry in values {
    value = entry else continue
    before = if second > 0 { values[second - 1] } else { none }
    after = if second + 1 < values.size { values[second + 1] } else { none }
    if before == value and after == value { continue }
    path.add("{if before is none { "M" } else { "L" }}{second} {-value}")
  }

  path
}

// A block, from 0 to 1 high, over each run of seconds that passes a test.
pub fn blocks<T>(seconds: [T], is_marked: fn(T) -> Bool) -> Text {
  runs(seconds, is_marked).map(run => "M{run.from} 0H{run.to}V1H{run.from}Z").join("")
}

pub fn runs<T>(seconds: [T], is_marked: fn(T) -> Bool) -> List<Span> {
  var found = List<Span>(), from = 0
  for second in 0..=seconds.size {
    if second < seconds.size and is_marked(seconds[second]) { continue }
    if from < second { found.push(Span { from, to: second }) }
    from = second + 1
  }

  found
}

test "a line keeps the corners of a flat stretch, and breaks at a gap" {
  heights: List<Int?> = [5, 7, 7, 7, 7, none, 2, -3]
  log = heights.map(it => it.map(hoist => Reading { trolley: 0, hoist, is_locked: false }))
  expect line(log, reading => reading.hoist) == "M0 -5L1 -7L4 -7M6 -2L7 3"
}

expect blocks([1, 1, 0, 0, 1], n => n == 1) == "M0 0H2V1H0ZM4 0H5V1H4Z"
expect blocks([0, 0], n => n == 1) == ""
