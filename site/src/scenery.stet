// The savanna behind the map. It runs well past the map's edges, to fill a window of any shape.
import random
import ./terrain { Terrain }

data Plant { x: Int, y: Int, size: F64 }

// Scatters plants over the plain, clear of the pools.
fn scatter(terrain: Terrain, count: Int) -> List<Plant> {
  var rng = random.new(terrain.waterholes.sum(hole => hole.x * hole.y))
  plants = List.filled_by(count, _ => {
    Plant { x: rng.between(-300, 1500), y: rng.between(190, 1000), size: 0.6 + rng.float() }
  })

  plants.filter(plant => {
    terrain.waterholes.all(hole => (hole.x - plant.x).abs() > 85 or (hole.y - plant.y).abs() > 75)
  })
}

pub view Scenery(terrain: Terrain, day: Int) {
  live tufts = scatter(terrain, 170)
  live greenness = max(0.0, 1.0 - F64(day) / 9.0)

  <g aria-hidden="true">
    <Sky day={day}/>
    <linearGradient id="parched" gradientUnits="userSpaceOnUse" x1="0" y1="165" x2="0" y2="820">
      <stop offset="0" stop-color="#f3d08a"/>
      <stop offset="1" stop-color="#dfa25a"/>
    </linearGradient>
    <linearGradient id="grass" gradientUnits="userSpaceOnUse" x1="0" y1="165" x2="0" y2="820">
      <stop offset="0" stop-color="#e9d48b"/>
      <stop offset="1" stop-color="#bdb964"/>
    </linearGradient>
    <rect x="-1500" y="165" width="4200" height="1800" fill="url(#parched)"/>
    <rect
      class="fading"
      x="-1500"
      y="165"
      width="4200"
      height="1800"
      fill="url(#grass)"
      style.opacity={@greenness}
    />
    <path class="swell" d="M-1500 380H-300Q100 290 480 360T1400 330H2700V1965H-1500Z"/>
    <path class="swell" d="M-1500 590H-300Q200 700 640 610T1500 640H2700V1965H-1500Z"/>
    for i, tuft in @tufts key i {
      <path
        class="tuft"
        d="M0 0Q-2-6-7-9M0 0Q0-8-1-13M0 0Q2-7 7-10"
        transform="translate({tuft.x} {tuft.y}) scale({tuft.size})"
      />
    }
    <River/>
    <g class="far">
      for x in [-190, 290, 335, 700, 905, 1165, 1330] { <Acacia x={x} y={169} size={0.32}/> }
      <Giraffe x={770}/>
      <Giraffe x={800}/>
    </g>
    <Acacia x={105} y={290} size={1.0}/>
    <Acacia x={100} y={795} size={1.3}/>
    <Acacia x={965} y={805} size={0.85}/>
  </g>
}

// The sun crosses the sky as the days pass.
view Sky(day: Int) {
  <linearGradient id="sky" gradientUnits="userSpaceOnUse" x1="0" y1="-120" x2="0" y2="165">
    <stop offset="0" stop-color="#8f4a5c"/>
    <stop offset="0.55" stop-color="#e98d5e"/>
    <stop offset="1" stop-color="#fcdc98"/>
  </linearGradient>
  <rect x="-1500" y="-1200" width="4200" height="1370" fill="url(#sky)"/>
  <g class="sun" style.transform="translate({190 + min(day, 16) * 55}px, 72px)">
    <circle r="78" opacity="0.14"/>
    <circle r="56" opacity="0.25"/>
    <circle r="38"/>
  </g>
  <path
    fill="#b9747a"
    d="M330 168Q470 130 540 62L565 55L590 60L618 56Q680 112 735 118Q790 150 900 168Z"
  />
  <path
    fill="#fdeedd"
    d="M517 83L540 62L565 55L590 60L618 56L650 83L624 76L610 92L590 77L568 94L552 77Z"
  />
  <path
    fill="#cf8f72"
    d="M-1500 168V150H-400Q-150 110 60 146T420 152T760 150T1100 138T1600 150H2700V168Z"
  />
  <path
    class="birds"
    d="M905 62q8-8 14 0q6-8 14 0M945 42q6-6 11 0q5-6 11 0M960 78q5-5 9 0q4-5 9 0"
  />
}

view River() {
  <path
    fill="#8fae5c"
    d="M1030 165C950 215 1085 250 1050 330S975 480 1005 580S1030 740 985 900L900 1965H1500L1275 900C1290 740 1215 660 1212 560S1200 400 1180 320S1050 220 1085 165Z"
  />
  <path
    fill="#4aa9bd"
    d="M1050 165C985 215 1110 250 1078 332S1005 480 1035 580S1065 740 1025 900L960 1965H1440L1235 900C1250 740 1182 660 1180 560S1172 400 1152 324S1025 220 1066 165Z"
  />
  <path
    class="current"
    d="M1052 175C1020 220 1130 255 1108 335S1055 480 1075 580S1110 740 1085 900V1400"
  />
  <path class="current" d="M1128 320C1140 400 1130 480 1138 570S1195 740 1175 900V1400"/>
}

view Acacia(x: Int, y: Int, size: F64) {
  <g transform="translate({x} {y}) scale({size})">
    <ellipse class="shade" rx="52" ry="7"/>
    <path class="boughs" d="M0 0Q4-22 0-36Q-10-52-34-64M0-36Q14-52 36-62M1-38Q0-56 4-74"/>
    <path
      class="canopy"
      d="M-72-62Q-66-78-40-78Q-28-96 2-92Q30-98 44-80Q70-78 76-62Q40-54 4-64Q-36-54-72-62Z"
    />
  </g>
}

view Giraffe(x: Int) {
  <path
    class="giraffe"
    transform="translate({x} 169)"
    d="M-8 0V-17L3-22L10-41L9-45L12-42L18-38L13-37L8-18V0H6L4-13H-4L-6 0Z"
  />
}
