// The path that the hook took in one leg, in centimeters, with y running downward as in SVG.
import ../rules/activities { Activity }
import ../rules/shift { Shift }
import ../rules/signals { Reading, reading_at }
import ../rules/span { Span }

// The part of a stop that's in one leg. `stop` is its position in the shift's stops.
pub data Standstill { stop: Size, place: Reading, activity: Activity, seconds: Int }

// `heard` is the line through the readings, and `dots` has one for each, so they bunch up where the
// hook was slow. `guessed` has a straight line over each gap.
pub data Arc { heard: Text = "", dots: Text = "", guessed: Text = "" }

// The arc takes in the second after the span too, since that's when the lock was seen to change.
pub fn through(log: [Reading?], span: Span) -> Arc {
  var arc = Arc {}, last: Reading? = none
  for second in span.from..=span.to {
    reading = reading_at(log, second) else continue
    is_joined = last is not none and reading_at(log, second - 1) is not none
    if not is_joined and last is some(before) {
      arc.guessed.add("M{point(before)}L{point(reading)}")
    }

    arc.heard.add("{if is_joined { "L" } else { "M" }}{point(reading)}")
    arc.dots.add("M{point(reading)}h0")
    last = reading
  }

  arc
}

fn point(reading: Reading) -> Text { "{reading.trolley} {-reading.hoist}" }

// A standstill that a gap has cut in two is given once, with the seconds of both parts.
pub fn standstills(shift: Shift, span: Span) -> List<Standstill> {
  var found = List<Standstill>()
  for index, stop in shift.stops {
    if not stop.span.overlaps(span) { continue }
    inside = shift.activities[max(stop.span.from, span.from)..min(stop.span.to, span.to)]
    activity = inside.first_where(it => it.is_standstill()) else continue
    seconds = inside.count(it => it.is_standstill())
    found.push(Standstill { stop: index, place: stop.place, activity, seconds })
  }

  found
}
