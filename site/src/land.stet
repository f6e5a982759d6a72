// A terrain that's fit to play.
import ./routes { Plan, is_open }
import ./terrain { Terrain, start }

pub type Land { pub readonly terrain: Terrain, pub readonly best: Plan }
  // The drying schedule always leaves a route from the start.
  claim is_open(@terrain, start, 0, [], @best.route, @best.arrival)

// Returns none if the pools dry too fast for any route.
pub fn Land.from_terrain(terrain: Terrain) -> Land? {
  best = try routes.quickest(terrain, start, 0, [])
  Land { terrain, best }
}
