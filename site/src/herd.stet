import ./journey { Journey }

// The herd stands on the far bank of its pool. A CSS transition walks it to the next.
pub view Herd(journey: Journey) {
  live here = journey.land.terrain.waterholes[journey.at]
  live before = journey.land.terrain.waterholes[journey.stops[max(0, journey.stops.size - 2)]]
  live facing = if @before.x - @here.x > 40 { -1 } else { 1 }

  <g class="herd" aria-hidden="true" style.transform="translate({@here.x}px, {@here.y - 38}px)">
    // A new key starts the legs' animation again.
    <g key={journey.day} class.walking={journey.day > 0} transform="scale({@facing} 1) scale(0.86)">
      <Elephant x={-62} size={0.52}/>
      <Elephant x={32} size={0.72} is_trumpeting={journey.stage() == :arrived}/>
      <Elephant x={-18} size={0.34}/>
      if journey.stage() == :arrived { <Spray/> }
    </g>
  </g>
}

// At the river, the Matriarch showers the others.
view Spray() {
  <path class="spray" d="M74-66Q50-150-20-40M74-66Q30-170-60-50M74-66Q20-190-100-40"/>
}

pub view Elephant(x: Int, size: F64, is_trumpeting: Bool = false) {
  <g class="elephant" transform="translate({x} 0) scale({size})">
    <ellipse class="shadow" rx="50" ry="6"/>
    <rect class="leg behind" x="-26" y="-32" width="13" height="32" rx="4"/>
    <rect class="leg behind" x="0" y="-32" width="13" height="32" rx="4"/>
    <path class="tail" d="M-40-48Q-50-40-48-24"/>
    <rect class="leg" x="-40" y="-36" width="15" height="37" rx="4"/>
    <rect class="leg" x="11" y="-36" width="15" height="37" rx="4"/>
    <path d="M-42-38C-44-62-20-70 2-67C14-70 26-64 28-50L26-26C10-17-24-17-38-24Z"/>
    <circle cx="31" cy="-54" r="18"/>
    <path
      class="trunk"
      d={
        if is_trumpeting { "M42-50C66-48 68-70 59-86" } else { "M42-54C53-46 48-28 52-16q2 7 9 4" }
      }
    />
    <path class="tusk" d="M39-40q8 10 21 5"/>
    <path class="ear" d="M26-70C8-78-3-60 3-45C7-32 18-28 24-38C29-46 30-62 26-70Z"/>
    <circle class="eye" cx="38" cy="-57" r="2.2"/>
  </g>
}
