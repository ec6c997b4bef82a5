// The leg that's been chosen, in words and as a picture.
import icons { Icon }
import ../captions
import ../replaying { replay }
import ../ship
import ../viewing { study }
import ../words
import ./player { Player }
import ./scene { Scene }

pub view Closeup(desk: study, playback: replay) {
  live leg = desk.leg
  live route = captions.route(ship.shift.log, ship.shift.legs, desk.chosen)

  <section class="panel closeup" id="closeup" aria-label="The chosen move">
    <header>
      <h2>{captions.name(ship.shift.legs, desk.chosen)}</h2>
      <p>
        <span class="kind" data-tone={@leg.kind.name}>
          <i class="swatch"></i>{words.kind_label(@leg.kind)}
        </span>
        " · {@route} · {words.leg_duration(@leg)}"
      </p>
      <div class="buttons">
        <button
          class="ghost small icon"
          aria-label="Earlier"
          disabled={desk.chosen == 0}
          on.click={desk.step(-1)}
        >
          <Icon name={icons.chevron_left}/>
        </button>
        <button
          class="ghost small icon"
          aria-label="Later"
          disabled={desk.chosen == ship.shift.legs.size - 1}
          on.click={desk.step(1)}
        >
          <Icon name={icons.chevron_right}/>
        </button>
      </div>
    </header>
    <Scene leg={@leg} second={playback.second} fraction={playback.moment - F64(playback.second)}/>
    <Player playback={playback} span={@leg.span}/>
  </section>
}
