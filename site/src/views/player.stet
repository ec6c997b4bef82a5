// The controls for playing a leg back, and what the crane was doing at the moment that's shown.
import icons { Icon }
import ../replaying { replay }
import ../rules/span { Span }
import ../ship
import ../words

pub view Player(playback: replay, span: Span) {
  <div class="player">
    <button
      class="icon small"
      aria-label={if playback.is_playing { "Pause" } else { "Play" }}
      on.click={playback.toggle()}
    >
      <Icon name={if playback.is_playing { icons.pause } else { icons.play }}/>
    </button>
    <input
      type="range"
      aria-label="Moment"
      aria-valuetext={words.clock(playback.second)}
      max={span.seconds()}
      value={playback.second - span.from}
      on.input={playback.seek(span.from + value)}
    />
    <p class="now">
      <time>{words.clock(playback.second)}</time>
      if playback.second < span.to {
        activity = ship.shift.activities[playback.second]
        <span data-tone={activity.name}>
          <i class="swatch"></i>{words.activity_label(activity)}
        </span>
      } else {
        <span>"End"</span>
      }
    </p>
  </div>
}
