// One leg's arc over the ship, with the crane and the boxes as they were at one moment of it.
import ../rules/account { first_reasons }
import ../rules/legs { Leg }
import ../rules/signals { Reading, reading_at }
import ../shapes/arc { Standstill }
import ../ship
import ../words
import ./scenery

// A standstill's label is centered on its ring between these trolley positions. Beyond them it
// could run off the picture, which goes from -3700 to 4700, so it begins or ends at the ring.
// They're about room for words, and the first doesn't follow the lanes' edge, though that's -2200
// too.
const centered_from = -2200
const centered_to = 2600

// This is enough for a label and its backing on a phone, where the words are largest.
const label_height = 320

// `fraction` is how much of `second` has gone by.
pub view Scene(leg: Leg, second: Int, fraction: F64) {
  live stowed = ship.voyage.bay_at(second)

  <svg class="scene" viewBox={scenery.frame} role="img" aria-label="The hook's arc over the ship">
    // This gives a label a solid backing of its own size, so that nothing shows through its words.
    <filter id="backing" x="-0.03" y="0" width="1.06" height="1">
      <feFlood flood-color="#0a1330"/>
      <feComposite in="SourceGraphic"/>
    </filter>
    <scenery.Backdrop/>
    <scenery.Gantry/>
    <scenery.Quay/>
    <scenery.Hull stowed={@stowed}/>
    for truck in ship.voyage.trucks if truck.stay.has(second) key truck.stay.from {
      <scenery.Lorry truck={truck} is_laden={truck.laden.has(second)}/>
    }
    <Trail leg={leg}/>
    if reading_at(ship.shift.log, second) is some(hook) {
      next = reading_at(ship.shift.log, second + 1) else hook
      <scenery.Hook
        x={part_way(hook.trolley, next.trolley, fraction)}
        y={-part_way(hook.hoist, next.hoist, fraction)}
        paint={ship.voyage.paint_on_hook(second)}
      />
    } else {
      <text class="no-signal" x="500" y="-2150" filter="url(#backing)">"No signal"</text>
    }
    <Marks leg={leg}/>
  </svg>
}

fn part_way(from: Int, to: Int, fraction: F64) -> F64 { F64(from) + F64(to - from) * fraction }

view Trail(leg: Leg) {
  live path = arc.through(ship.shift.log, leg.span)

  <g class="trail" data-tone={leg.kind.name}>
    <path class="halo" d={@path.heard}/>
    <path class="heard" d={@path.heard}/>
    <path class="dots" d={@path.dots}/>
    <path class="guessed" d={@path.guessed}/>
  </g>
}

// An end of the leg is only marked if the lock was seen to change there.
view Marks(leg: Leg) {
  live standstills = arc.standstills(ship.shift, leg.span)

  if reading_at(ship.shift.log, leg.span.from - 1) is not none
      and reading_at(ship.shift.log, leg.span.from) is some(start) {
    <circle class="start" cx={start.trolley} cy={-start.hoist} r="55"/>
  }
  if reading_at(ship.shift.log, leg.span.to) is some(end) {
    <circle class="finish" cx={end.trolley} cy={-end.hoist} r="55"/>
  }
  for i, standstill in @standstills key i {
    is_crowded = @standstills[..i].any(
      other => (other.place.hoist - standstill.place.hoist).abs() < label_height
    )
    <Pause standstill={standstill} is_crowded={is_crowded}/>
  }
}

// The label goes under the ring if another one is at nearly the same height.
view Pause(standstill: Standstill, is_crowded: Bool) {
  live place = standstill.place
  live time = words.duration(standstill.seconds)
  live reason = ship.account.reasons[standstill.stop]

  <g
    class="pause"
    data-tone={standstill.activity.name}
    transform="translate({@place.trolley} {-@place.hoist})"
  >
    <circle r="210"/>
    <text
      class.from-left={@place.trolley < centered_from}
      class.from-right={@place.trolley > centered_to}
      y={if is_crowded { 480 } else { -310 }}
      filter="url(#backing)"
    >
      if @reason != first_reasons(ship.shift)[standstill.stop] {
        "{words.reason_label(@reason)}, {@time}"
      } else if standstill.activity == :waiting_for_truck {
        "Waited {@time} for a truck"
      } else {
        "Stood still for {@time}"
      }
    </text>
  </g>
}
