// A journey, together with what the player has learned on it.
import ./journey { Journey }
import ./land { Land }
import ./terrain { start }

// `named` has the places whose subjects are shown.
pub type Game { pub readonly journey: Journey, pub readonly named: Set<Int> }

// Only the start, its neighbors and the river are known at first.
pub fn Game.new(land: Land) -> Game {
  near = land.terrain.neighbors(start) + [start, land.terrain.river()]
  Game { journey: Journey(land), named: Set.of(near) }
}
