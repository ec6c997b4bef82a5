// Plays one leg back, faster than life. It starts by itself whenever it's given another span, or
// the same one is opened again.
import ./motion
import ./rules/shift { Shift }
import ./rules/span { Span }

// Travel is played at this many times its real speed.
const travel_speed = 12.0

// However long the hook stood still in a leg, that takes no longer than this to play.
const longest_pause = 2.0

pub helper replay(shift: Shift, span: Span, times_opened: Int) {
  var position = 0.0
  pub var is_playing = false

  // This has a fraction, so that the hook moves smoothly from one reading to the next.
  pub live moment = @position.clamp(F64(span.from), F64(span.to))
  pub live second = @moment.to_int_clamped(span.from, span.to)

  live seconds_still = shift.activities[span.from..span.to].count(it => it.is_standstill())
  live pause_speed = max(travel_speed, F64(@seconds_still) / longest_pause)

  task start {
    restart on span, times_opened

    @is_playing = motion.is_welcome()
    @position = F64(if @is_playing { span.from } else { span.middle() })
  }

  task play {
    run while @is_playing
    restart on span

    var last_frame = await Window.next_frame()
    while @second < span.to {
      now = await Window.next_frame()

      // A hidden tab gets no frames, so a long gap counts as a short one.
      advance(min(now - last_frame, 50.0) / 1000.0)
      last_frame = now
    }

    @is_playing = false
  }

  // A fast step stops where the standstill does, so that it skips none of the travel.
  fn advance(elapsed: F64) {
    ahead = shift.activities[@second..span.to]
    travel_resumes = @second + (ahead.find_where(it => not it.is_standstill()) else ahead.size)
    hurried = min(@moment + elapsed * @pause_speed, F64(travel_resumes))
    @position = max(@moment + elapsed * travel_speed, hurried)
  }

  pub fn toggle() {
    if @second == span.to { @position = F64(span.from) }
    @is_playing = not @is_playing
  }

  pub fn seek(to: Int) {
    @is_playing = false
    @position = F64(to)
  }
}
