// One waterhole on the map.
import icons { Icon }
import ./emblems { emblem }
import ./play
import ./terrain { Waterhole }
import ./wording { place_name, water_left }

const outline = "M-60 2C-62-24-34-40-4-38C24-42 60-28 61-2C64 24 34 40 2 38C-26 42-58 28-60 2Z"
const cracks = "M-58-6L-40-10L-30-30M-40-10L-34 12L-46 24M-34 12L-12 22L-8 38M-12 22L14 18L30 33M14 18L36 4L59 10M36 4L30-18L42-29M30-18L4-24L-4-38M4-24L-35-20"

pub view Pool(place: Int) {
  live hole = play.terrain.waterholes[place]
  live is_river = place == play.terrain.river()
  live days_left = @hole.last_day - play.journey.day
  live is_dry = not play.terrain.has_water(place, play.journey.day)
  live level = if @is_dry { 0.0 } else { min(0.94, 0.58 + F64(@days_left) * 0.06) }
  live water = water_left(play.game, place)

  <g
    id="pool-{place}"
    class="pool"
    class.dry={@is_dry}
    class.low={not @is_river and @days_left <= 1}
    class.river={@is_river}
    transform="translate({@hole.x} {@hole.y})"
    class.chosen={play.chosen == place}
    role="button"
    tabindex="0"
    on.click={play.choose(place)}
    on.keydown.enter.prevent={play.choose(place)}
    on.keydown.space.prevent={play.choose(place)}
    aria-label="{place_name(play.game, place)}: {@water}"
  >
    <path class="halo" d={outline} transform="scale(1.14 1.2)"/>
    <path class="mud" d={outline}/>
    if not @is_river {
      <path class="cracks" d={cracks}/>
      <path class="water" d={outline} style.transform="scale({@level})"/>
    }
    <Inscription hole={@hole} is_named={play.game.named.has(place)}/>
    <rect class="tag" x="-50" y="33" width="100" height="23" rx="11.5"/>
    <text class="left" y="50">{@water}</text>
  </g>
}

view Inscription(hole: Waterhole, is_named: Bool) {
  if is_named {
    <g class="named">
      <Icon name={emblem(hole.subject)} x="-14" y="-29" width="28" height="28"/>
      <text class="title" y="20">{hole.subject.title}</text>
    </g>
  } else {
    for i, sample in hole.samples key i { <text class="sample" y={i * 19 - 14}>{sample}</text> }
  }
}
