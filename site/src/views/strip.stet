// The strip of signals, and the ways to move along it.
import icons { Icon }
import extra/gestures
import ../viewing { study }
import ../words
import ./lanes { LaneNames, Lanes }

pub view Strip(desk: study) {
  live shown = desk.viewport.span()

  <section class="panel strip" id="strip" aria-label="The strip">
    <header>
      <h2>"{words.clock(@shown.from)} to {words.clock(@shown.to)}"</h2>
      <p>"Drag to pan. Pinch or Ctrl+scroll to zoom."</p>
      <Tools desk={desk}/>
    </header>
    <div class="chart">
      <LaneNames/>
      <Paper desk={desk}/>
    </div>
  </section>
}

view Tools(desk: study) {
  <div class="buttons">
    <button
      class="ghost small"
      disabled={not desk.viewport.can_zoom_out()}
      on.click={desk.show_whole_shift()}
    >
      "Whole shift"
    </button>
    <button
      class="ghost small icon"
      aria-label="Zoom out"
      disabled={not desk.viewport.can_zoom_out()}
      on.click={desk.zoom(0.5)}
    >
      <Icon name={icons.zoom_out}/>
    </button>
    <button
      class="ghost small icon"
      aria-label="Zoom in"
      disabled={not desk.viewport.can_zoom_in()}
      on.click={desk.zoom(2.0)}
    >
      <Icon name={icons.zoom_in}/>
    </button>
  </div>
}

view Paper(desk: study) {
  var pointers = gestures.Pointers.new()

  fn follow(motion: gestures.Motion, width: F64) {
    desk.drag((motion.x - motion.dx) / width, motion.x / width, motion.scale)
  }

  // A wheel that's only turned up or down is left to scroll the page.
  fn turn_wheel(event: PointerEvent) {
    motion = gestures.wheel(event)
    if motion.scale == 1.0 and motion.dx.abs() <= motion.dy.abs() { return }
    event.prevent_default()
    follow(motion, event.width)
  }

  <div
    class="paper"
    role="img"
    aria-label="The crane's signals, cut into moves"
    on.pointerdown={if event.button == 0 { @pointers.press(event) }}
    on.pointermove={if @pointers.move(event) is some(motion) { follow(motion, event.width) }}
    on.pointerup={@pointers.lift(event)}
    on.pointercancel={@pointers.cancel(event)}
    on.wheel={turn_wheel(event)}
  >
    <Lanes viewport={desk.viewport}/>
  </div>
}
