// The waterholes, the trails between them, and when each pool dries.
import json { Json }
import ./subjects { Subject }

// No pool outlasts the dry season, and no trail takes more than three days.
pub const season_days = 30
pub const longest_trail = 3

pub type Day = Int where 0 <= it <= season_days
pub type TrailDays = Int where 1 <= it <= longest_trail

// A place is an index into `Terrain.waterholes`. The herd sets out from the first on day 0.
pub const start = 0

// There's water up to and including `last_day`.
pub data Waterhole {
  subject: Subject,
  last_day: Day = season_days,
  samples: List<Text> = [],
  x: Int = 0,
  y: Int = 0,
}

// A trail can be walked either way.
pub data Trail { a: Int, b: Int, days: TrailDays }

pub fn Trail.joins(self, from: Int, to: Int) -> Bool {
  (@a == from and @b == to) or (@a == to and @b == from)
}

// One step of a route: where the herd goes, and the word that takes it there.
pub data Crossing { to: Int, word: Text }
Crossing is Json

pub data Terrain { waterholes: List<Waterhole>, trails: List<Trail> }

// The river is the last place. It has a subject like any other, but it never dries.
pub fn Terrain.river(self) -> Int { @waterholes.size - 1 }

pub fn Terrain.has_place(self, place: Int) -> Bool { 0 <= place < @waterholes.size }

pub fn Terrain.subject(self, place: Int) -> Subject { @waterholes[place].subject }

pub fn Terrain.has_water(self, place: Int, day: Int) -> Bool {
  @has_place(place) and (place == @river() or day <= @waterholes[place].last_day)
}

// Returns none if no trail joins the two places.
pub fn Terrain.trail_days(self, from: Int, to: Int) -> TrailDays? {
  spec ends = [(from, to), (to, from)]
  claim (result is not none)
    == (@has_place(from)
      and @has_place(to)
      and any trail in @trails { ends.has((trail.a, trail.b)) })
  claim if result is some(days) {
    any trail in @trails { ends.has((trail.a, trail.b)) and trail.days == days }
  }

  if not @has_place(from) or not @has_place(to) { return none }
  @trails.first_where(trail => trail.joins(from, to))?.days
}

pub fn Terrain.neighbors(self, place: Int) -> List<Int> {
  claim every other: Int { result.has(other) == (@trail_days(place, other) is not none) }

  var found = List<Int>()
  for other in 0..@waterholes.size {
    if @trail_days(place, other) is not none { found.push(other) }
  }

  found
}
