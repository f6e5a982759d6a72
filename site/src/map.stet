// The map of the land, which can be panned and zoomed.
import extra/zoomable { Zoom, Zoomable }
import ./herd { Herd }
import ./layout { map_height, map_width }
import ./play
import ./pool { Pool }
import ./scenery { Scenery }
import ./trails { TrailLine, TrailWord }

pub view LandMap() {
  var zoom = Zoom.new()
  live here = play.terrain.waterholes[play.journey.at]

  // The whole map is too small to read on a phone, so there it shows the way just ahead of the
  // herd.
  task follow_herd {
    restart on @here

    if Window.matches_media("(max-width: 600px)") {
      @zoom = Zoom.new(2.0, F64(@here.x + 150) / F64(map_width), F64(@here.y) / F64(map_height))
    }
  }

  <Zoomable label="Map" zoom={edit @zoom} most={3.0} fills={true}>
    <svg class="map" viewBox="0 0 {map_width} {map_height}" role="group" aria-label="Waterholes">
      <Scenery terrain={play.terrain} day={play.journey.day}/>
      for i, trail in play.terrain.trails key i { <TrailLine trail={trail}/> }
      for place in 0..play.terrain.waterholes.size { <Pool place={place}/> }
      <Herd journey={play.journey}/>
      for i, trail in play.terrain.trails key i { <TrailWord trail={trail}/> }
    </svg>
  </Zoomable>
}
