import icons { Icon }
import widgets/tooltips
import ./invent/voyage { ShipNumber }
import ./replaying { replay }
import ./rules/delay { Cause }
import ./ship
import ./cursors { cursors_at, span_between }
import ./views/totals { Totals }
import ./viewing { study }
import ./views/closeup { Closeup }
import ./views/ledger { Ledger }
import ./views/strip { Strip }
import ./views/verdict { Verdict }

view Page() {
  <main class="page">
    <Masthead/>
    <Desk key={ship.number}/>
    <tooltips.Tooltips/>
  </main>
}

// This starts over for each ship.
view Desk() {
  live main_cause = ship.overruns[0].cause
  live desk = study(ship.worked, @main_cause)
  live playback = replay(ship.worked, @desk.leg.span)
  var cursors = cursors_at(delay.worst_half_hour(ship.worked, @main_cause))

  fn study_cause(cause: Cause) {
    worst = delay.worst_half_hour(ship.worked, cause)
    @cursors = cursors_at(worst)
    @desk.show_worst(cause, worst)
  }

  <Verdict on.choose={study_cause(value)}/>
  <Strip desk={@desk} cursors={edit @cursors} playhead={@playback.second}/>
  <div class="panels">
    <Closeup desk={@desk} playback={@playback}/>
    <Totals cursors={span_between(@cursors)}/>
  </div>
  <Ledger
    desk={@desk}
    cursors={span_between(@cursors)}
    on.widen={@cursors = cursors_at(ship.worked.whole())}
  />
}

view Masthead() {
  <header class="masthead">
    <h1><Icon name={icons.container}/>"Crane Cycle Strip"</h1>
    <p>"Tanger Med, crane 4. A made-up night shift, ship {ship.number}."</p>
    <nav aria-label="Ships">
      if ShipNumber.of(ship.number - 1) is some(previous) {
        <a class="button ghost small" href="?ship={previous}">"Previous ship"</a>
      }
      if ShipNumber.of(ship.number + 1) is some(next) {
        <a class="button small" href="?ship={next}"><Icon name={icons.ship}/>"Next ship"</a>
      }
    </nav>
  </header>
}
