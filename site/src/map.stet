import ./herd { Herd }
import ./layout { map_height, map_width }
import ./play
import ./scenery { Scenery }

pub view LandMap() {
  <svg class="map" viewBox="0 0 {map_width} {map_height}" role="group" aria-label="Waterholes">
    <Scenery terrain={play.terrain} day={play.journey.day}/>
    <Herd journey={play.journey}/>
  </svg>
}
