// A land that's small enough to work out by hand. Its first three places are those of land 1.
import ../land { Land }
import ../terrain { Terrain, Trail, Waterhole }
import ./places { dogs, luggage, trees }

pub const small_river = 3

// The way round by luggage takes 4 days. The straight trail to dogs gets there a day too late.
pub fn small_terrain() -> Terrain {
  Terrain {
    waterholes: [
      Waterhole { subject: :trees, last_day: 2 },
      Waterhole { subject: :luggage, last_day: 3 },
      Waterhole { subject: :dogs, last_day: 2 },
      Waterhole { subject: :rivers, last_day: 0 },
    ],
    trails: [
      Trail { a: trees, b: luggage, days: 1 },
      Trail { a: trees, b: dogs, days: 3 },
      Trail { a: dogs, b: luggage, days: 1 },
      Trail { a: dogs, b: small_river, days: 2 },
    ],
  }
}

pub fn small_land() -> Land { Land.from_terrain(small_terrain()) else panic("no route") }
