// The surface that the strip's tracks are drawn on, where the pointer pans, zooms and moves the
// cursors.
import extra/gestures
import ../cursors { Cursors, cursors_on }
import ../rules/viewport { Viewport }
import ../ship
import ../viewing { study }
import ../words
import ./tracks { Tracks }

// While one cursor is dragged, the other stays at `anchor`, so that they can pass each other.
// The one that's dragged began at `start_position` on the strip, when the pointer was at `start_x`
// in the window. It keeps that distance from the pointer, so that it doesn't jump when it's taken.
data Sweep { pointer_id: Int, anchor: Int, before: Cursors, start_position: F64, start_x: F64 }

pub view Surface(desk: study, edit cursors: Cursors, playhead: Int) {
  var pointers = gestures.Pointers.new()
  var taps = gestures.Taps.new()
  var sweep: Sweep? = none

  fn start_sweep(event: PointerEvent, start_position: F64, anchor: Int) {
    if event.button != 0 or @sweep is not none { return }
    @sweep = Sweep {
      pointer_id: event.id,
      anchor,
      before: @cursors,
      start_position,
      start_x: event.client_x,
    }
  }

  fn press(event: PointerEvent) {
    position = event.x / event.width
    if event.shift {
      start_sweep(event, position, desk.viewport.cursor_at(position))
    }

    if event.button == 0 and @sweep is none { @pointers.press(event) }
  }

  fn move(event: PointerEvent) {
    if @sweep is some(sweep) and sweep.pointer_id == event.id {
      position = sweep.start_position + (event.client_x - sweep.start_x) / event.width
      @cursors = cursors_on(sweep.anchor, desk.viewport.cursor_at(position))
    } else if @pointers.move(event) is some(motion) {
      follow(motion, event.width)
    }
  }

  fn lift(event: PointerEvent) {
    if @sweep?.pointer_id == event.id { @sweep = none }

    // The strip has moved by the second half of a double click, which would land on another leg.
    if @pointers.lift(event) and not @taps.is_double(event) {
      desk.zoom_into(ship.shift.leg_nearest(desk.viewport.second_at(event.x / event.width)))
    }
  }

  fn cancel(event: PointerEvent) {
    if @sweep is some(sweep) and sweep.pointer_id == event.id {
      @cursors = sweep.before
      @sweep = none
    }

    @pointers.cancel(event)
  }

  fn follow(motion: gestures.Motion, width: F64) {
    desk.drag((motion.x - motion.dx) / width, motion.x / width, motion.scale)
  }

  // A wheel that's only turned up or down is left to scroll the page.
  fn turn_wheel(event: PointerEvent) {
    motion = gestures.wheel(event)
    if motion.scale == 1.0 and motion.dx.abs() <= motion.dy.abs() { return }
    event.prevent_default()
    follow(motion, event.width)
  }

  <div
    class="surface"
    role="img"
    aria-label="The crane's signals, cut into moves"
    on.pointerdown={press(event)}
    on.pointermove={move(event)}
    on.pointerup={lift(event)}
    on.pointercancel={cancel(event)}
    on.wheel={turn_wheel(event)}
  >
    <Tracks viewport={desk.viewport} chosen={desk.chosen}/>
    <Veils viewport={desk.viewport} cursors={@cursors}/>
    if desk.viewport.span().has(playhead) {
      <div class="playhead" style.left="{100.0 * desk.viewport.position_of(playhead)}%"></div>
    }
    <Cursor
      class="first"
      viewport={desk.viewport}
      second={@cursors.low}
      on.pointerdown={start_sweep(event, desk.viewport.position_of(@cursors.low), @cursors.high)}
    />
    <Cursor
      class="last"
      viewport={desk.viewport}
      second={@cursors.high}
      on.pointerdown={start_sweep(event, desk.viewport.position_of(@cursors.high), @cursors.low)}
    />
  </div>
}

// Dims what's outside the cursors.
view Veils(viewport: Viewport, cursors: Cursors) {
  live left = viewport.position_of(cursors.low).clamp(0.0, 1.0)
  live right = viewport.position_of(cursors.high).clamp(0.0, 1.0)

  <div class="veil" style.left="0" style.width="{100.0 * @left}%"></div>
  <div class="veil" style.left="{100.0 * @right}%" style.right="0"></div>
}

// A cursor that's out of view is only hidden, since removing it would lose a finger that holds it.
view Cursor(viewport: Viewport, second: Int, ...div) {
  live position = viewport.position_of(second)
  live is_in_view = viewport.span().from <= second <= viewport.span().to

  <div
    class="cursor"
    class.away={not @is_in_view}
    class.near-left={@position < 0.5}
    style.left="{100.0 * @position.clamp(0.0, 1.0)}%"
    ...
  >
    <span>{words.clock(second)}</span>
  </div>
}
