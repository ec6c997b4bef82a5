// What the planner is looking at in one shift.
import ./rules/shift { Shift }
import ./rules/span { Span }
import ./rules/viewport { Viewport }

pub helper study(shift: Shift, opening: Span) {
  pub var viewport = framing(Viewport(opening, shift.log.size), opening)

  // Zooms in by `scale`, and brings what was at one position on the strip to another.
  pub fn drag(from_position: F64, to_position: F64, scale: F64) {
    @viewport = @viewport.moved(from_position, to_position, scale)
  }

  pub fn zoom(scale: F64) { drag(0.5, 0.5, scale) }

  pub fn center_on(second: Int) { @viewport = @viewport.centered_on(second) }

  pub fn show(span: Span) { @viewport = framing(@viewport, span) }
}

// This leaves room on each side, so that a cursor at either end can be grabbed.
fn framing(viewport: Viewport, span: Span) -> Viewport {
  viewport.around(span, span.seconds() / 12)
}
