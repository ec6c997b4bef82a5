// The strip's tracks: its ruler, the moves and activities, and the three signals.
import ../rules/activities { Activity }
import ../rules/viewport { Viewport }
import ../shapes/traces
import ../ship
import ../words

live hoist_line = traces.line(ship.shift.log, reading => reading.hoist)
live trolley_line = traces.line(ship.shift.log, reading => reading.trolley)
live lock_blocks = traces.blocks(ship.shift.log, entry => entry is some(it) and it.is_locked)

live activity_blocks =
  Activity.all.map(activity => { traces.blocks(ship.shift.activities, it => it == activity) })

pub view TrackNames() {
  <div class="names" aria-hidden="true">
    <b class="ruler"></b>
    <b class="legs">"Move"</b>
    <b class="activities">"Activity"</b>
    <b class="signal"><small>"high"</small>"Hoist"<small>"low"</small></b>
    <b class="signal"><small>"ship"</small>"Trolley"<small>"quay"</small></b>
    <b class="lock">"Lock"</b>
  </div>
}

pub view Tracks(viewport: Viewport, chosen: Size) {
  <Ruler viewport={viewport}/>
  <Legs viewport={viewport} chosen={chosen}/>
  <div class="activities">
    <Plot viewport={viewport}>
      for activity in Activity.all { <Blocks activity={activity}/> }
    </Plot>
    <Reasons viewport={viewport}/>
  </div>
  <div class="signal hoist">
    <Shading viewport={viewport}/>
    <Plot viewport={viewport} top={-2450} height={3100}>
      <path class="zero" d="M0 0H{ship.shift.log.size}"/>
      <path class="trace" d={@hoist_line}/>
    </Plot>
  </div>
  <div class="signal trolley">
    <Shading viewport={viewport}/>
    <Plot viewport={viewport} top={-4100} height={7600}>
      <path class="zero" d="M0 0H{ship.shift.log.size}"/>
      <path class="trace" d={@trolley_line}/>
    </Plot>
  </div>
  <Plot class="lock" viewport={viewport}><path d={@lock_blocks}/></Plot>
}

// Stretches whatever is drawn in seconds to fit the viewport.
view Plot(viewport: Viewport, top: Int = 0, height: Int = 1, children: view(), ...svg) {
  <svg
    viewBox="{viewport.start()} {top} {viewport.seconds()} {height}"
    preserveAspectRatio="none"
    ...
  >
    children()
  </svg>
}

view Blocks(activity: Activity) {
  <path data-tone={activity.name} d={@activity_blocks[Int(activity)]}/>
}

// Tints the time behind a signal in which the crane did no work.
view Shading(viewport: Viewport) {
  <Plot class="shading" viewport={viewport}>
    <Blocks activity={:waiting_for_truck}/>
    <Blocks activity={:standing_still}/>
    <Blocks activity={:no_signal}/>
  </Plot>
}

view Ruler(viewport: Viewport) {
  live ticks = viewport.ticks(10)
  live has_seconds = @ticks.any(tick => tick % 60 != 0)

  <div class="ruler">
    for tick in @ticks {
      <span style.left="{100.0 * viewport.position_of(tick)}%">
        if @has_seconds { {words.clock(tick)} } else { {words.clock_minute(tick)} }
      </span>
    }
  </div>
}

view Reasons(viewport: Viewport) {
  for index, stop in ship.shift.stops key index {
    left = max(viewport.position_of(stop.span.from), 0.0)
    right = min(viewport.position_of(stop.span.to), 1.0)
    if right - left <= 0.02 { continue }
    <div class="reason" style.left="{100.0 * left}%" style.width="{100.0 * (right - left)}%">
      <span>{words.reason_label(ship.account.reasons[index])}</span>
    </div>
  }
}

view Legs(viewport: Viewport, chosen: Size) {
  <div class="legs">
    for index, leg in ship.shift.legs key index {
      left = max(viewport.position_of(leg.span.from), 0.0)
      right = min(viewport.position_of(leg.span.to), 1.0)
      if left >= right { continue }
      <div
        class="leg"
        class.chosen={index == chosen}
        data-tone={leg.kind.name}
        style.left="{100.0 * left}%"
        style.width="{100.0 * (right - left)}%"
      >
        if right - left > 0.02 { <span>{words.kind_label(leg.kind)}</span> }
      </div>
    }
  </div>
}
