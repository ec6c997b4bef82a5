// What the planner is looking at in one shift: a part of the strip, and one leg of it in close-up.
import ./motion
import ./rules/account { Account }
import ./rules/causes { Cause }
import ./rules/span { Span }
import ./rules/stops { Stop }
import ./rules/viewport { Viewport }
import ./rules/worst

// Zooming in to this many seconds or fewer chooses the leg that's being zoomed in on.
const close_enough = 300.0
const glide_milliseconds = 280.0

// A study opens on the worst that came of `main_cause`.
pub helper study(account: Account, main_cause: Cause) {
  live opening = worst.half_hour(account, main_cause)

  pub var viewport = framing(Viewport(@opening, account.shift.log.size), @opening)
  pub var chosen: Size = worst.leg_in(account, main_cause, @opening)
  pub live leg = account.shift.legs[@chosen]

  // This counts each time that a leg is opened, even the one that was already chosen.
  pub var times_opened = 0

  // Zooms in by `scale`, and brings what was at one position on the strip to another.
  pub fn drag(from_position: F64, to_position: F64, scale: F64) {
    glide.stop()
    @viewport = @viewport.moved(from_position, to_position, scale)
    if scale > 1.0 and @viewport.seconds() <= close_enough {
      @chosen = account.shift.leg_nearest(@viewport.second_at(to_position))
    }
  }

  pub fn zoom(scale: F64) { drag(0.5, 0.5, scale) }

  pub fn center_on(second: Int) {
    glide.stop()
    @viewport = @viewport.centered_on(second)
  }

  pub fn show(span: Span) { glide(framing(@viewport, span)) }

  pub fn show_worst(cause: Cause, stretch: Span) {
    open(worst.leg_in(account, cause, stretch))
    show(stretch)
  }

  pub fn zoom_into(index: Size) {
    open(index)
    close_in_on(@leg.span)
  }

  pub fn show_stop(stop: Stop) {
    open(account.shift.leg_of(stop))
    close_in_on(stop.span)
  }

  // The margin is enough to show, and to click, the legs on each side.
  fn close_in_on(span: Span) { glide(@viewport.around(span, 60 + span.seconds() / 8)) }

  pub fn step(by: Int) {
    if 0 <= @chosen + by < account.shift.legs.size { zoom_into(@chosen + by) }
  }

  fn open(index: Size) {
    @chosen = index
    @times_opened += 1
  }

  action glide(target: Viewport) {
    restart if running

    if motion.is_welcome() {
      origin = copy @viewport
      began = await Window.next_frame()
      var remaining = 1.0
      while remaining > 0.0 {
        @viewport =
          origin.toward(target, (100.0 - 100.0 * remaining * remaining).to_int_clamped(0, 100))
        remaining = 1.0 - (await Window.next_frame() - began) / glide_milliseconds
      }
    }

    @viewport = target
  }
}

// This leaves room on each side, so that a cursor at either end can be grabbed.
fn framing(viewport: Viewport, span: Span) -> Viewport {
  viewport.around(span, span.seconds() / 12)
}
