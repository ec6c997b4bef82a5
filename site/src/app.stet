import widgets/shortcuts
import widgets/tooltips
import ./commands { Action }
import ./cursors { cursors_at, cursors_on, span_between }
import ./replaying { replay }
import ./rules/causes { Cause }
import ./rules/worst
import ./ship
import ./viewing { study }
import ./views/closeup { Closeup }
import ./views/help { Help }
import ./views/ledger { Ledger }
import ./views/masthead { Masthead }
import ./views/stop_list { StopList }
import ./views/strip { Strip }
import ./views/totals { Totals }
import ./views/verdict { Verdict }

// The key makes everything start over for each ship.
view Page() { <Desk key={ship.number}/> }

view Desk() {
  live main_cause = ship.overruns[0].cause
  live desk = study(ship.account, @main_cause)
  live playback = replay(ship.shift, @desk.leg.span, @desk.times_opened)
  var cursors = cursors_at(worst.half_hour(ship.account, @main_cause))
  var listener = shortcuts.Listener()
  var shows_help = false

  fn study_cause(cause: Cause) {
    stretch = worst.half_hour(ship.account, cause)
    @cursors = cursors_at(stretch)
    @desk.show_worst(cause, stretch)
  }

  fn run(command: Action) {
    chosen = @desk.leg.span
    match command {
      :earlier_leg => @desk.step(-1)
      :later_leg => @desk.step(1)
      :play => @playback.toggle()
      :zoom_in => @desk.zoom(2.0)
      :zoom_out => @desk.zoom(0.5)
      :whole_shift => @desk.show(ship.shift.whole())
      :pan_left => @desk.drag(0.0, 0.2, 1.0)
      :pan_right => @desk.drag(0.2, 0.0, 1.0)
      :first_cursor => @cursors = cursors_on(chosen.from, max(@cursors.high, chosen.to))
      :last_cursor => @cursors = cursors_on(min(@cursors.low, chosen.from), chosen.to)
      :help => @shows_help = true
    }
  }

  <main
    class="page"
    on.keydown={if @listener.press(event, commands.all) is some(command) { run(command) }}
  >
    <Masthead on.help={@shows_help = true}/>
    <Verdict on.choose={study_cause(value)}/>
    <Strip desk={@desk} cursors={edit @cursors} playhead={@playback.second}/>
    <div class="panels">
      <Closeup desk={@desk} playback={@playback}/>
      <Totals cursors={span_between(@cursors)}/>
    </div>
    <StopList desk={@desk}/>
    <Ledger
      desk={@desk}
      cursors={span_between(@cursors)}
      on.widen={@cursors = cursors_at(ship.shift.whole())}
    />
    if @shows_help { <Help on.close={@shows_help = false}/> }
    <tooltips.Tooltips/>
  </main>
}
