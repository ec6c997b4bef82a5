// The whole shift in five-minute columns, with a frame round the part that the strip shows.
import widgets/range_slider
import ../cursors { Cursors }
import ../rules/activities { Activity }
import ../shapes/columns
import ../ship
import ../viewing { study }
import ../words

live length = ship.shift.log.size
live column_paths = columns.stacked(ship.shift.activities, 300)

fn percent(seconds: F64) -> F64 { 100.0 * seconds / F64(@length) }

pub view Overview(desk: study, edit cursors: Cursors) {
  var is_held = false

  fn look_at(event: PointerEvent) {
    desk.center_on((event.x / event.width * F64(@length)).to_int_clamped(0, @length))
  }

  <div class="overview">
    <b aria-hidden="true">"Shift"</b>
    <div
      class="columns-of-shift"
      role="img"
      aria-label="The whole shift, by activity"
      on.pointerdown={
        @is_held = event.button == 0
        if @is_held { look_at(event) }
      }
      on.pointermove={if @is_held { look_at(event) }}
      on.pointerup={@is_held = false}
      on.pointercancel={@is_held = false}
    >
      <Hours/>
      <svg viewBox="0 -100 {@length} 100" preserveAspectRatio="none">
        for activity in Activity.all {
          <path data-tone={activity.name} d={@column_paths[Int(activity)]}/>
        }
      </svg>
      <div
        class="frame"
        style.left="{percent(desk.viewport.start())}%"
        style.width="{percent(desk.viewport.seconds())}%"
      ></div>
    </div>
    <b aria-hidden="true">"Cursors"</b>
    <range_slider.Slider
      class="cursor-slider"
      aria-label="Cursors"
      low_label="First cursor"
      high_label="Last cursor"
      max={@length}
      value={edit @cursors}
    />
  </div>
}

// An hour's label is about this many seconds wide on a desk. The last hour is left out if there's
// less room than that before the Due mark, or the shift's end. overview.css hides more on a phone.
const hour_label_seconds = 700

view Hours() {
  <div class="hours">
    for second in 0..min(ship.due, @length) - hour_label_seconds by 3600 {
      <span style.left="{percent(F64(second))}%">{words.clock_minute(second)}</span>
    }
    if ship.due < @length {
      <em class="overtime" style.left="{percent(F64(ship.due))}%">
        "Due " <span class="wide-only">{words.clock_minute(ship.due)}</span>
      </em>
    }
  </div>
}
