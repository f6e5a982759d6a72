// One walk across a land, and the rule that decides each crossing.
import ./land { Land }
import ./lexicon { is_listed }
import ./routes { Heading, Plan, Position, is_open, none_is_sooner }
import ./terrain { Crossing, Terrain, Trail, longest_trail, start }

pub type Refusal = journey_over | no_trail | not_listed | already_used
pub type Stage = walking | arrived | stranded

// The day on which a herd gets to `stops[count]`.
pub spec fn day_after(terrain: Terrain, stops: [Int], count: Int) -> Int {
  claim 0 <= result <= longest_trail * max(count, 0)

  if count <= 0 or count >= stops.size { return 0 }
  day_after(terrain, stops, count - 1) + (terrain.trail_days(stops[count - 1], stops[count]) else 0)
}

// `stops` begins at the start, and `spent[i]` took the herd from `stops[i]` to `stops[i + 1]`.
pub type Journey {
  pub readonly land: Land,
  pub readonly at: Int = start,
  pub readonly day: Int = 0,
  pub readonly stops: List<Int> = [start],
  pub readonly spent: List<Text> = [],
}
  // Each word works once.
  claim every later in 0..@spent.size {
    every earlier in 0..later { @spent[earlier] != @spent[later] }
  }
  // The herd never got anywhere on a word that doesn't belong to both ends of its trail.
  claim @stops.size == @spent.size + 1 and @stops[0] == start and @stops.last() == @at
  claim every i in 0..@spent.size {
    is_listed(@spent[i], @land.terrain.subject(@stops[i]))
      and is_listed(@spent[i], @land.terrain.subject(@stops[i + 1]))
  }
  // It kept to the trails, never set out from a dry pool or the river, and only walking took time.
  claim every i in 0..@spent.size {
    @land.terrain.trail_days(@stops[i], @stops[i + 1]) is not none
      and @stops[i] != @land.terrain.river()
      and @land.terrain.has_water(@stops[i], day_after(@land.terrain, @stops, i))
  }
  claim 0 <= @day == day_after(@land.terrain, @stops, @spent.size)
  // However the herd has wandered, it can't beat the land's best.
  claim none_is_sooner(@position(), @land.best.arrival)

pub fn Journey.new(land: Land) -> Journey {
  claim identical(result.land, land)
    and result.day == 0
    and result.stops == [start]
    and result.spent == []

  Journey { land }
}

pub fn Journey.position(self) -> Position {
  // The search and the claims about it both start from this.
  claim identical(result.terrain, @land.terrain)
    and result.at == @at
    and result.day == @day
    and result.spent == @spent

  Position { terrain: @land.terrain, at: @at, day: @day, spent: @spent }
}

pub fn Journey.stage(self) -> Stage {
  spec terrain = @land.terrain
  claim if terrain.has_place(@at) {
    (result == :arrived) == (@at == terrain.waterholes.size - 1)
      and (result == :stranded)
        == (@at < terrain.waterholes.size - 1 and @day > terrain.waterholes[@at].last_day)
  }

  if not @land.terrain.has_water(@at, @day) { return :stranded }
  if @at == @land.terrain.river() { :arrived } else { :walking }
}

// Says whether a trail leads to `place`, and there'd be water at the end of it.
pub fn Journey.would_find_water(self, place: Int) -> Bool {
  @land.terrain.trail_days(@at, place) is some(days) and @land.terrain.has_water(place, @day + days)
}

pub fn Journey.last_word_on(self, trail: Trail) -> Text? {
  for i, word in reverse @spent {
    if trail.joins(@stops[i], @stops[i + 1]) { return word }
  }

  none
}

// Water plays no part in this rule. A herd may walk to a dry pool, and is stranded there.
pub fn Journey.cross(edit self, to: Int, word: Str) {
  spec terrain = old @land.terrain
  spec trail = terrain.trail_days(old @at, to)
  claim succeeds
    == (old @stage() == :walking
      and trail is not none
      and is_listed(word, terrain.subject(old @at))
      and is_listed(word, terrain.subject(to))
      and not old @spent.has(word))
  claim if fails { identical(self, old self) }
  claim if succeeds and trail is some(days) {
    @at == to
      and @day == old @day + days
      and @stops == old @stops + [to]
      and @spent == old @spent + [word]
  }

  // The page's warning goes by `would_find_water`, so no herd is stranded without one.
  claim if succeeds { (@stage() != :stranded) == old @would_find_water(to) }
  claim identical(@land, old @land)

  if @stage() != :walking { fail Refusal.journey_over }
  days = @land.terrain.trail_days(@at, to) else fail Refusal.no_trail
  (here, there) = (@land.terrain.subject(@at), @land.terrain.subject(to))
  if not is_listed(word, here) or not is_listed(word, there) { fail Refusal.not_listed }
  if @spent.has(word) { fail Refusal.already_used }

  // Another stop doesn't change when the herd got to the earlier ones.
  prove every i in 0..@stops.size {
    day_after(@land.terrain, @stops + [to], i) == day_after(@land.terrain, @stops, i)
  }

  spec before = @position()
  @at = to
  @day += days
  @stops.push(to)
  @spent.push(word)
  proof routes.crossing_gains_no_time(before, Crossing { to, word }, days, @land.best.arrival)
}

// Says that `whole` began as `part` did, and then made just the crossings in `route`.
pub spec fn goes_on(part: Journey, route: [Crossing], whole: Journey) -> Bool {
  done = part.spent.size
  identical(whole.land, part.land)
    and whole.spent.size == done + route.size
    and whole.stops[..done + 1] == part.stops
    and whole.spent[..done] == part.spent
    and every i, next in route {
      next.to == whole.stops[done + i + 1] and next.word == whole.spent[done + i]
    }
}

// Makes each crossing in turn, and fails at the first that's refused.
pub fn Journey.follow(edit self, route: [Crossing]) {
  // A route that's called open really can be walked, and ends at the river in time.
  claim every deadline: Int {
    if is_open((old self).position(), route, deadline) {
      succeeds and @stage() == :arrived and @day <= deadline
    }
  }

  // Any journey that went on from here by these crossings is walked again exactly.
  claim every whole: Journey {
    if goes_on(old self, route, whole) { succeeds and identical(self, whole) }
  }

  claim identical(@land, old @land)

  prove every whole: Journey {
    if goes_on(self, route, whole) { @day == day_after(@land.terrain, whole.stops, @spent.size) }
  }

  next = route.first() else return
  @cross(next.to, next.word)
  @follow(route[1..])
}

// The quickest open route from here, by any trail.
pub fn Journey.way_on(self) -> Plan? {
  claim if result is some(plan) {
    is_open(@position(), plan.route, plan.arrival) and none_is_sooner(@position(), plan.arrival)
  }

  // Nobody is told to give up while there's still a way.
  claim if result is none {
    every route: List<Crossing> {
      every deadline: Int { not is_open(@position(), route, deadline) }
    }
  }

  @way(:any_trail)
}

// The route that a hint on this heading points along.
pub fn Journey.way(self, heading: Heading) -> Plan? { routes.quickest(@position(), heading) }

// Says that no route to the river is open any more.
pub fn Journey.is_cut_off(self) -> Bool { @way_on() is none }
