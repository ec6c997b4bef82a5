// The two cursors are kept as a slider's range, so that its thumbs can be tied to them.
import widgets/range_slider { Range }
import ./rules/span { Span }

pub type Cursors = Range

pub fn cursors_at(span: Span) -> Cursors { Range { low: span.from, high: span.to } }

// The two seconds may come in either order.
pub fn cursors_on(one: Int, other: Int) -> Cursors {
  Range { low: min(one, other), high: max(one, other) }
}

pub fn span_between(cursors: Cursors) -> Span { Span { from: cursors.low, to: cursors.high } }
