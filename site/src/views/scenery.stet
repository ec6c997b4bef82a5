// The port at night, seen from ahead of the ship. It's measured in centimeters from the quay's
// edge, with y running downward. The colors are in scenery.css.
import ../invent/bay { Bay, box_height, box_width }
import ../invent/crane { Truck }

pub const frame = "-3700 -3050 8400 4200"

const stars = "M-3300 -2000h0M-1900 -2150h0M-900 -1700h0M600 -2250h0M1500 -1900h0M2300 -2950h0"
  + "M2900 -2200h0M3600 -2900h0M4500 -1500h0M-3500 -2950h0M-1300 -2950h0M3350 -1750h0"

const town_lights = "M-3500 -560h0M-3350 -430h0M-3150 -620h0M-2950 -380h0M-2850 -560h0M-3600 -300h0"
  + "M-2250 -520h0M-2100 -640h0M-1650 -560h0M-1150 -480h0M-650 -380h0M4300 -60h0M4520 -130h0"

pub view Backdrop() {
  <defs>
    <linearGradient id="sky" x2="0" y2="1">
      <stop offset="0" stop-color="#0a1330"/>
      <stop offset="0.65" stop-color="#1c2a5c"/>
      <stop offset="1" stop-color="#4d3f72"/>
    </linearGradient>
    <linearGradient id="floodlight" x2="0" y2="1">
      <stop offset="0" stop-color="#ffe9b8" stop-opacity="0.2"/>
      <stop offset="1" stop-color="#ffe9b8" stop-opacity="0.02"/>
    </linearGradient>
  </defs>
  <rect x="-3700" y="-3050" width="8400" height="3400" fill="url(#sky)"/>
  <path class="stars" d={stars}/>
  <path class="moon" d="M4260 -2330a170 170 0 1 0 150 250a150 150 0 0 1 -150 -250"/>
  <path
    class="hills"
    d="M-3700 -900Q-3200 -1250 -2600 -950T-1500 -850T-200 -520T1800 -300T3900 -330T4700 -420V350H-3700Z"
  />
  <path class="town" d={town_lights}/>
  <rect class="sea" x="0" y="300" width="4700" height="850"/>
  <path class="ripples" d="M4200 430h260M4330 560h240M4130 720h200M4380 880h180"/>
}

pub view Quay() {
  <rect class="quay" x="-3700" y="0" width="3700" height="1150"/>
  <path class="curb" d="M-3700 0H0"/>
  <rect class="fender" x="0" y="70" width="130" height="300" rx="50"/>
  for lane in 0..bay.lane_count {
    <rect class="lane" x={bay.lane_x(lane) - 190} y="0" width="380" height="45"/>
    <text x={bay.lane_x(lane)} y="290">"{lane + 1}"</text>
  }
  <text x={bay.lane_x(1)} y="560">"Truck lanes"</text>
}

pub view Gantry() {
  <path fill="url(#floodlight)" d="M-1400 -2560L-2400 0H-400ZM2000 -2560L500 300H3500Z"/>
  <path class="stays" d="M-700 -3300L2400 -2740M-700 -3500L4200 -2740M-700 -3300L-3400 -2740"/>
  <path class="braces" d="M-2550 -1250H-300M-2550 -1250L-1425 -2600L-300 -1250"/>
  <path class="steel" d="M-2550 -90V-2700L-1900 -3100M-300 -90V-3100"/>
  <path class="boom" d="M-3500 -2760H4400L4300 -2590H-3500Z"/>
  <path class="boom" d="M-2720 -130h340v130h-340ZM-470 -130h340v130h-340Z"/>
  <rect class="house" x="-3350" y="-2990" width="700" height="230" rx="20"/>
}

pub view Hull(stowed: Bay) {
  <path class="hull" d="M130 -400V700Q130 1050 520 1050H3595Q3985 1050 3985 700V-400Z"/>
  <path class="antifouling" d="M130 300V700Q130 1050 520 1050H3595Q3985 1050 3985 700V300Z"/>
  <rect class="hold" x="262" y="-400" width="3591" height="1100"/>
  for row, stack in stowed.stacks key row {
    for tier, paint in stack key tier {
      top = bay.Place.slot(row, tier).top()
      <Container class="stowed" x={F64(top.x)} y={F64(-top.y)} paint={paint}/>
    }
    <text x={bay.row_x(row)} y="920" class="row-number">"{row + 1}"</text>
  }
}

// `x` and `y` are the middle of its top.
pub view Container(x: F64, y: F64, paint: Int, ...g) {
  <g class="container paint-{paint}" transform="translate({x} {y})" ...>
    <rect x={-box_width / 2} y="5" width={box_width} height={box_height - 10} rx="10"/>
    <path d="M-60 40v180M0 40v180M60 40v180"/>
  </g>
}

pub view Lorry(truck: Truck, is_laden: Bool) {
  <g class="truck" transform="translate({bay.lane_x(truck.lane)} 0)">
    <path class="tires" d="M-135 -95h80v95h-80ZM55 -95h80v95h-80Z"/>
    <rect class="chassis" x="-145" y={-bay.truck_bed} width="290" height="55" rx="10"/>
    <path class="tail-lights" d="M-105 -102h0M105 -102h0"/>
    if is_laden {
      <Container x={0.0} y={F64(-bay.truck_bed - box_height)} paint={truck.paint}/>
    }
  </g>
}

// The trolley on the boom, and the spreader that hangs from it.
pub view Hook(x: F64, y: F64, paint: Int?) {
  <g class="hook" transform="translate({x} 0)">
    <path class="ropes" d="M-90 -2560L-60 {y - 90.0}M90 -2560L60 {y - 90.0}"/>
    <rect class="trolley" x="-190" y="-2620" width="380" height="110" rx="20"/>
    <rect class="cab" x="-360" y="-2560" width="170" height="200" rx="30"/>
    if paint is some(carried) {
      <Container class="carried" x={0.0} y={y} paint={carried}/>
    }
    <path class="spreader" transform="translate(0 {y})" d="M-130 0v-50h50v-50h160v50h50v50Z"/>
  </g>
}
