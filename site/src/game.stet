// A journey, together with what the player has learned on it.
import ./journey { Journey }
import ./land { Land }
import ./lexicon { normalize }
import ./terrain { start }

// `named` has the places whose subjects are shown.
pub type Game { pub readonly journey: Journey, pub readonly named: Set<Int> }

// Only the start, its neighbors and the river are known at first.
pub fn Game.new(land: Land) -> Game {
  near = land.terrain.neighbors(start) + [start, land.terrain.river()]
  Game { journey: Journey(land), named: Set.of(near) }
}

// The herd learns a place's subject by getting there.
pub fn Game.cross(edit self, to: Int, typed: Str) {
  @journey.cross(to, normalize(typed))
  @named.add(to)
}

// Returns whether the guess was right.
pub fn Game.guess(edit self, place: Int, typed: Str) -> Bool {
  // A wrong guess uncovers nothing, and a right one uncovers only its own waterhole.
  claim every other: Int {
    @named.has(other) == (old @named.has(other) or (result and other == place))
  }

  claim identical(@journey, old @journey)

  is_right = @journey.land.terrain.subject(place).is_called(typed)
  if is_right { @named.add(place) }
  is_right
}
