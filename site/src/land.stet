// A terrain that's fit to play.
import ./routes { Plan, Position, is_open, none_is_sooner }
import ./terrain { Crossing, Terrain }

pub type Land { pub readonly terrain: Terrain, pub readonly best: Plan }
  // The drying schedule always leaves a route from the start.
  claim is_open(Position { terrain: @terrain }, @best.route, @best.arrival)
  claim none_is_sooner(Position { terrain: @terrain }, @best.arrival)

// Returns none if the pools dry too fast for any route.
pub fn Land.from_terrain(terrain: Terrain) -> Land? {
  claim if result is some(land) { identical(land.terrain, terrain) }
  claim if result is none {
    every route: List<Crossing> {
      every deadline: Int { not is_open(Position { terrain }, route, deadline) }
    }
  }

  best = try routes.quickest(Position { terrain })
  Land { terrain, best }
}
