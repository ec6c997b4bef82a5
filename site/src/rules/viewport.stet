// The part of the shift that the strip shows. It's kept in milliseconds, so that a drag is smooth
// even when a second is many pixels wide.
import ./span { Span }

const narrowest = 30_000

// However it's dragged or zoomed, the strip shows some of the shift and nothing outside it.
// `limit` is the shift's length, and each method claims to keep it.
pub type Viewport { from: Int, width: Int, limit: Int }
  claim 0 <= @from and @width >= narrowest and @from + @width <= @limit

// The nearest viewport to the one that's asked for, with the same middle if it has to be widened.
fn fitted(from: Int, width: Int, limit: Int) -> Viewport {
  require limit >= narrowest

  fitting = width.clamp(narrowest, limit)
  Viewport { from: (from + (width - fitting) / 2).clamp(0, limit - fitting), width: fitting, limit }
}

pub fn Viewport.new(shown: Span, shift_seconds: Size) -> Viewport {
  claim result.limit == max(shift_seconds, 30) * 1000

  fitted(shown.from * 1000, shown.seconds() * 1000, max(shift_seconds * 1000, narrowest))
}

// Shows all of a span, with `margin` seconds on each side where there's room.
pub fn Viewport.around(self, span: Span, margin: Size) -> Viewport {
  claim result.limit == @limit
  claim if span.to * 1000 <= @limit {
    result.from <= span.from * 1000 and span.to * 1000 <= result.from + result.width
  }

  fitted((span.from - margin) * 1000, (span.seconds() + 2 * margin) * 1000, @limit)
}

pub fn Viewport.centered_on(self, second: Int) -> Viewport {
  claim result.limit == @limit and result.width == @width

  fitted(second * 1000 - @width / 2, @width, @limit)
}

// Here and below, a `position` runs from 0 at the strip's left edge to 1 at its right. This zooms
// in by `scale`, and brings what was at one position to another.
pub fn Viewport.moved(self, from_position: F64, to_position: F64, scale: F64) -> Viewport {
  claim result.limit == @limit

  held = F64(@from) + from_position * F64(@width)
  width = (F64(@width) / scale).round().to_int_clamped(narrowest, @limit)
  fitted((held - to_position * F64(width)).round().to_int_clamped(0, @limit), width, @limit)
}

// This is one frame of a glide.
pub fn Viewport.toward(self, target: Viewport, percent: Int) -> Viewport {
  claim result.limit == @limit

  from = @from + (target.from - @from) * percent / 100
  fitted(from, @width + (target.width - @width) * percent / 100, @limit)
}

pub fn Viewport.start(self) -> F64 { F64(@from) / 1000.0 }

pub fn Viewport.seconds(self) -> F64 { F64(@width) / 1000.0 }

// The whole seconds that are in view.
pub fn Viewport.span(self) -> Span {
  claim every second: Size {
    result.has(second) == (@from <= second * 1000 and (second + 1) * 1000 <= @from + @width)
  }

  // The cursors can be brought here, so it has to be inside the shift.
  claim result.to * 1000 <= @limit

  Span { from: @from.ceil_div(1000), to: (@from + @width) / 1000 }
}

pub fn Viewport.position_of(self, second: Int) -> F64 { (F64(second) - @start()) / @seconds() }

// The second that's drawn at a position, even if only part of it is in view. Here and below, a
// position beyond the strip's edge counts as that edge.
pub fn Viewport.second_at(self, position: F64) -> Size {
  claim @from < (result + 1) * 1000 and result * 1000 < @from + @width

  (@start() + position * @seconds()).to_int_clamped(@from / 1000, (@from + @width - 1) / 1000)
}

// A cursor stands between two seconds, so one that's dragged goes to the nearest such place.
pub fn Viewport.cursor_at(self, position: F64) -> Size {
  // Wherever a cursor is dragged, it stays in view, and so inside the shift.
  claim @from <= result * 1000 <= @from + @width

  shown = @span()
  (@start() + position * @seconds()).round().to_int_clamped(shown.from, shown.to)
}

pub fn Viewport.can_zoom_in(self) -> Bool { @width > narrowest }

pub fn Viewport.can_zoom_out(self) -> Bool { @width < @limit }

// The round times to label, of which there are at most `most`.
pub fn Viewport.ticks(self, most: Int) -> List<Int> {
  shown = @span()
  steps = [5, 10, 15, 30, 60, 120, 300, 600, 900, 1800, 3600]
  step = steps.first_where(it => it * most > shown.seconds()) else 7200
  var ticks = List<Int>()
  for n in shown.from.ceil_div(step)..=shown.to / step { ticks.push(n * step) }
  ticks
}
