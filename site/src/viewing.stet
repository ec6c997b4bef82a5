// What the planner is looking at in one shift.
import ./rules/shift { Shift }
import ./rules/span { Span }
import ./rules/viewport { Viewport }

pub helper study(shift: Shift) {
  pub var viewport = Viewport(Span { from: 0, to: 1800 }, shift.log.size)

  // Zooms in by `scale`, and brings what was at one position on the strip to another.
  pub fn drag(from_position: F64, to_position: F64, scale: F64) {
    @viewport = @viewport.moved(from_position, to_position, scale)
  }

  pub fn zoom(scale: F64) { drag(0.5, 0.5, scale) }

  pub fn show_whole_shift() { @viewport = @viewport.around(shift.whole(), 0) }
}
