// The strip of signals, and the ways to move along it.
import icons { Icon }
import ../viewing { study }
import ../ship
import ../words
import ../cursors { Cursors, cursors_at, span_between }
import ./overview { Overview }
import ./surface { Surface }
import ./tracks { TrackNames }

pub view Strip(desk: study, edit cursors: Cursors, playhead: Int) {
  live shown = desk.viewport.span()

  <section class="panel strip" id="strip" aria-label="The strip">
    <header>
      <h2>"{words.clock(@shown.from)} to {words.clock(@shown.to)}"</h2>
      <p>"Click a move to zoom into it. Drag to pan."</p>
      <Tools desk={desk} cursors={edit @cursors}/>
    </header>
    <div class="chart">
      <TrackNames/>
      <Surface desk={desk} cursors={edit @cursors} playhead={playhead}/>
    </div>
    <Overview desk={desk} cursors={edit @cursors}/>
  </section>
}

view Tools(desk: study, edit cursors: Cursors) {
  <div class="buttons">
    <button class="ghost small" on.click={@cursors = cursors_at(desk.viewport.span())}>
      "Bring cursors here"
    </button>
    <button class="ghost small" on.click={desk.show(span_between(@cursors))}>
      "Go to cursors"
    </button>
    <button
      class="ghost small"
      disabled={not desk.viewport.can_zoom_out()}
      on.click={desk.show(ship.shift.whole())}
    >
      "Whole shift"
    </button>
    <button
      class="ghost small icon"
      aria-label="Zoom out"
      disabled={not desk.viewport.can_zoom_out()}
      on.click={desk.zoom(0.5)}
    >
      <Icon name={icons.zoom_out}/>
    </button>
    <button
      class="ghost small icon"
      aria-label="Zoom in"
      disabled={not desk.viewport.can_zoom_in()}
      on.click={desk.zoom(2.0)}
    >
      <Icon name={icons.zoom_in}/>
    </button>
  </div>
}
