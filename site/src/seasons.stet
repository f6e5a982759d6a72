// The three levels of difficulty, and the numbered lands in each.
import json { Json }

// Every trail has at least `fewest_words`. Of the routes that head straight for the river, from
// `fewest_routes` to `most_routes` have water all the way.
pub table Season | title: Str          | fewest_words: Int | fewest_routes: Int | most_routes: Int {
  early          | "After the rains"   | 4                 | 3                  | 4
  dry            | "The dry months"    | 3                 | 3                  | 4
  drought        | "The great drought" | 3                 | 2                  | 3
}

Season is Json

// How many waterholes stand in each column of the map, from the start to the river.
pub fn Season.columns(self) -> List<Int> {
  match self {
    :early => [1, 2, 3, 2, 1]
    :dry => [1, 3, 2, 3, 2, 1]
    :drought => [1, 2, 3, 4, 3, 2, 1]
  }
}

pub const land_count = 500

pub type LandNumber = Int where 1 <= it <= land_count

// The same id always gives the same land.
pub data LandId { season: Season = :early, number: LandNumber = 1 }
LandId is Json { is_saved = true }

// The land that's `steps` further on in the same season, going round from the last to the first.
pub fn LandId.next(self, steps: Size = 1) -> LandId {
  LandId { season: @season, number: (@number + steps - 1) % land_count + 1 }
}

pub fn LandId.harder(self) -> LandId? {
  LandId { season: try Season.all.get(Int(@season) + 1), number: @number }
}
