// One leg's arc over the ship, with the crane and the boxes as they were at one moment of it.
import ../rules/legs { Leg }
import ../rules/signals { Reading, reading_at }
import ../shapes/arc { Standstill }
import ../ship
import ../words
import ./scenery

// `fraction` is how much of `second` has gone by.
pub view Scene(leg: Leg, second: Int, fraction: F64) {
  live stowed = ship.call.bay_at(second)

  <svg class="scene" viewBox={scenery.frame} role="img" aria-label="The hook's arc over the ship">
    <scenery.Backdrop/>
    <scenery.Gantry/>
    <scenery.Quay/>
    <scenery.Hull stowed={@stowed}/>
    for truck in ship.call.trucks if truck.stay.has(second) key truck.stay.from {
      <scenery.Lorry truck={truck} is_laden={truck.laden.has(second)}/>
    }
    <Trail leg={leg}/>
    if reading_at(ship.worked.log, second) is some(hook) {
      next = reading_at(ship.worked.log, second + 1) else hook
      <scenery.Hook
        x={part_way(hook.trolley, next.trolley, fraction)}
        y={-part_way(hook.hoist, next.hoist, fraction)}
        paint={ship.call.paint_on_hook(second)}
      />
    } else {
      <text class="no-signal" x="500" y="-2150">"No signal"</text>
    }
    <Marks leg={leg}/>
  </svg>
}

fn part_way(from: Int, to: Int, fraction: F64) -> F64 { F64(from) + F64(to - from) * fraction }

view Trail(leg: Leg) {
  live path = arc.through(ship.worked.log, leg.span)

  <g class="trail" data-tone={leg.kind.name}>
    <path class="halo" d={@path.heard}/>
    <path class="heard" d={@path.heard}/>
    <path class="dots" d={@path.dots}/>
    <path class="guessed" d={@path.guessed}/>
  </g>
}

// An end of the leg is only marked if the lock was seen to change there.
view Marks(leg: Leg) {
  if reading_at(ship.worked.log, leg.span.from - 1) is not none
      and reading_at(ship.worked.log, leg.span.from) is some(start) {
    <circle class="start" cx={start.trolley} cy={-start.hoist} r="55"/>
  }
  if reading_at(ship.worked.log, leg.span.to) is some(end) {
    <circle class="finish" cx={end.trolley} cy={-end.hoist} r="55"/>
  }
  for i, standstill in arc.standstills(ship.worked, leg.span) key i {
    <Pause standstill={standstill}/>
  }
}

view Pause(standstill: Standstill) {
  live place = standstill.place
  live time = words.duration(standstill.seconds)

  <g
    class="pause"
    data-tone={standstill.activity.name}
    transform="translate({@place.trolley} {-@place.hoist})"
  >
    <circle r="210"/>
    <text
      class.from-left={@place.trolley < -2200}
      class.from-right={@place.trolley > 2600}
      y="-310"
    >
      if standstill.activity == :waiting_for_truck {
        "Waited {@time} for a truck"
      } else {
        "Stood still for {@time}"
      }
    </text>
  </g>
}
