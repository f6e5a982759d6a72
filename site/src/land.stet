// A terrain that's fit to play.
import ./routes { Plan, is_open, none_is_sooner }
import ./terrain { Crossing, Terrain, start }

pub type Land { pub readonly terrain: Terrain, pub readonly best: Plan }
  // The drying schedule always leaves a route from the start.
  claim is_open(@terrain, start, 0, [], @best.route, @best.arrival)
  claim none_is_sooner(@terrain, start, 0, [], @best.arrival)

// Returns none if the pools dry too fast for any route.
pub fn Land.from_terrain(terrain: Terrain) -> Land? {
  claim if result is some(land) { identical(land.terrain, terrain) }
  claim if result is none {
    every route: List<Crossing> {
      every deadline: Int { not is_open(terrain, start, 0, [], route, deadline) }
    }
  }

  best = try routes.quickest(terrain, start, 0, [])
  Land { terrain, best }
}
