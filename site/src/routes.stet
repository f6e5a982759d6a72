// What makes a route open, and the search that finds the quickest one.
import ./lexicon { is_listed, shared_words }
import ./terrain { Crossing, Terrain, longest_trail, season_days, start }

const latest_arrival = season_days + longest_trail

// All that decides where a herd can still go. The defaults are those of a herd that hasn't set out.
pub data Position { terrain: read Terrain, at: Int = start, day: Int = 0, spent: [Text] = [] }

fn Position.has_water(self) -> Bool { @terrain.has_water(@at, @day) }

fn Position.is_at_river(self) -> Bool { @at == @terrain.river() }

// Says that `route` takes a herd to the river by `deadline`. It follows the trails, finds water at
// every stop, and crosses each time on an unspent word that's listed under both subjects.
pub spec fn is_open(from: Position, route: [Crossing], deadline: Int) -> Bool {
  (terrain, at) = (from.terrain, from.at)
  if from.day > deadline or not terrain.has_place(at) { return false }
  if at == terrain.river() { return route.is_empty() }
  next = route.first() else return false
  days = terrain.trail_days(at, next.to) else return false

  can_cross(from, next) and is_open(after(from, next, days), route[1..], deadline)
}

// The size is tested only because a Position can't hold more words than a real list can.
spec fn can_cross(from: Position, next: Crossing) -> Bool {
  from.day <= from.terrain.waterholes[from.at].last_day
    and is_listed(next.word, from.terrain.subject(from.at))
    and is_listed(next.word, from.terrain.subject(next.to))
    and not from.spent.has(next.word)
    and from.spent.size < Size.max_items()
}

pub spec fn after(from: Position, next: Crossing, days: Int) -> Position {
  Position { ..from, at: next.to, day: from.day + days, spent: from.spent + [next.word] }
}

pub data Plan { route: List<Crossing>, arrival: Int }

// Says that no open route reaches the river before day `soonest`.
pub spec fn none_is_sooner(from: Position, soonest: Int) -> Bool {
  every route: List<Crossing> {
    every deadline: Int {
      if is_open(from, route, deadline) { soonest <= deadline }
    }
  }
}

// Which routes to choose among, by the trail that they begin with.
pub type Heading = any_trail | trail_to(Int)

pub spec fn keeps_to(route: [Crossing], heading: Heading) -> Bool {
  if heading is :trail_to(to) { heads_for(route, to) }
}

spec fn heads_for(route: [Crossing], to: Int) -> Bool { not route.is_empty() and route[0].to == to }

// Says that no open route that begins with the same trail arrives sooner than `plan`, or on the
// same day by a first word that's earlier in the alphabet.
pub spec fn is_best_on_its_trail(from: Position, plan: Plan) -> Bool {
  every route: List<Crossing> {
    every deadline: Int {
      if is_open(from, route, deadline) and heads_for(route, plan.route[0].to) {
        plan.arrival < deadline
          or (plan.arrival == deadline and plan.route[0].word <= route[0].word)
      }
    }
  }
}

// Returns the open route on this heading that reaches the river soonest, or none if none is open.
pub fn quickest(from: Position, heading: Heading = :any_trail) -> Plan? {
  claim if result is some(plan) {
    is_open(from, plan.route, plan.arrival) and keeps_to(plan.route, heading)
  }

  claim every route: List<Crossing> {
    every deadline: Int {
      if is_open(from, route, deadline) and keeps_to(route, heading) {
        result is some(plan) and plan.arrival <= deadline
      }
    }
  }

  claim if result is some(plan) and not plan.route.is_empty() { is_best_on_its_trail(from, plan) }

  // Many routes can tie, and the claims above don't say which is returned. This one does, for
  // `same_by_its_trail`.
  claim if result is some(plan) and not plan.route.is_empty() {
    search_by(from, plan.route[0].to, plan.arrival) == plan.route
  }

  for arrival in from.day..=max(from.day, latest_arrival) {
    found = match heading {
      :any_trail => search(from, arrival)
      :trail_to(to) => search_by(from, to, arrival)
    }

    if found is some(route) { return Plan { route, arrival } }
  }

  prove every route: List<Crossing> {
    every deadline: Int {
      not (is_open(from, route, deadline) and keeps_to(route, heading))
    }
  } by {
    ends_with_the_season(from, route, deadline)
  }

  none
}

// Asking about the trail that a plan begins with gives the very same plan. A saved hint has only
// its trail, so that's why it comes back as it was.
pub proof fn same_by_its_trail(from: Position, heading: Heading) {
  claim if quickest(from, heading) returns some(plan)
      and not plan.route.is_empty()
      and quickest(from, :trail_to(plan.route[0].to)) returns again {
    again == plan
  }
}

fn search(from: Position, deadline: Int) -> List<Crossing>? {
  claim if result is some(route) { is_open(from, route, deadline) }
  claim if result is none {
    every route: List<Crossing> { not is_open(from, route, deadline) }
  }

  // Of the routes that tie, it's the one that asking about its trail finds, as `quickest` claims.
  claim if result is some(route) and not route.is_empty() {
    search_by(from, route[0].to, deadline) == route
  }

  claim every route: List<Crossing> {
    if result is some(found)
        and not found.is_empty()
        and is_open(from, route, deadline)
        and heads_for(route, found[0].to) {
      found[0].word <= route[0].word
    }
  }

  if from.day > deadline or not from.has_water() { return none }
  if from.is_at_river() { return [] }

  for to in 0..from.terrain.waterholes.size {
    invariant every route: List<Crossing> {
      if is_open(from, route, deadline) { route[0].to >= to }
    }

    if search_by(from, to, deadline) is some(route) { return route }
  }

  none
}

// Looks only at the routes that begin with the trail to `to`.
fn search_by(from: Position, to: Int, deadline: Int) -> List<Crossing>? {
  claim if result is some(found) { is_open(from, found, deadline) and heads_for(found, to) }

  claim every route: List<Crossing> {
    if is_open(from, route, deadline) and heads_for(route, to) {
      result is some(found) and found[0].word <= route[0].word
    }
  }

  days = try from.terrain.trail_days(from.at, to)
  if not from.has_water() or from.is_at_river() { return none }

  // If the herd couldn't go on even after a free crossing, there's no need to try each word.
  there = Position { ..from, at: to, day: from.day + days }
  if search(there, deadline) is none {
    prove every route: List<Crossing> {
      if is_open(from, route, deadline) { route[0].to != to }
    } by {
      open_with_fewer_spent(after(from, route[0], days), from.spent, route[1..], deadline)
    }

    return none
  }

  // The table is in order already, but that's only tested. Sorting lets the prover see that the
  // word that's found is the first in the alphabet.
  words = shared_words(from.terrain.subject(from.at), from.terrain.subject(to)).sorted()
  for tried, word in words {
    invariant every route: List<Crossing> {
      if is_open(from, route, deadline) and route[0].to == to {
        not words[..tried].has(route[0].word)
      }
    }

    if from.spent.has(word) { continue }
    if search(Position { ..there, spent: from.spent + [word] }, deadline) is some(rest) {
      return [Crossing { to, word }] + rest
    }
  }

  none
}

proof fn open_with_fewer_spent(from: Position, fewer: [Text], route: [Crossing], deadline: Int) {
  require fewer.size <= from.spent.size and every word in fewer { from.spent.has(word) }
  claim if is_open(from, route, deadline) {
    is_open(Position { ..from, spent: fewer }, route, deadline)
  }

  if first_step(from, route) is some(there) {
    open_with_fewer_spent(there, fewer + [route[0].word], route[1..], deadline)
  }
}

// Every pool is dry by the end of the season, so the search needn't look past it.
proof fn ends_with_the_season(from: Position, route: [Crossing], deadline: Int) {
  claim if is_open(from, route, deadline) { is_open(from, route, max(from.day, latest_arrival)) }

  if first_step(from, route) is some(there) { ends_with_the_season(there, route[1..], deadline) }
}

// A way on from `next.to` is also a way on from here, with that crossing in front.
pub proof fn crossing_gains_no_time(from: Position, next: Crossing, days: Int, soonest: Int) {
  require none_is_sooner(from, soonest)
  require from.terrain.trail_days(from.at, next.to) == days
  require from.at != from.terrain.river() and 0 <= from.day and can_cross(from, next)
  claim none_is_sooner(after(from, next, days), soonest)

  prove every route: List<Crossing> {
    every deadline: Int {
      if is_open(after(from, next, days), route, deadline) { soonest <= deadline }
    }
  } by {
    open_routes_are_short(after(from, next, days), route, deadline)
    prove is_open(from, [next] + route, deadline)
  }
}

// Each crossing takes a day or more, and none sets out after the season.
proof fn open_routes_are_short(from: Position, route: [Crossing], deadline: Int) {
  claim if is_open(from, route, deadline) {
    from.day <= deadline and route.size <= max(0, season_days + 1 - from.day)
  }

  if first_step(from, route) is some(there) { open_routes_are_short(there, route[1..], deadline) }
}

// Where a route's first crossing leads, if it can be made.
spec fn first_step(from: Position, route: [Crossing]) -> Position? {
  next = try route.first()
  days = try from.terrain.trail_days(from.at, next.to)
  if can_cross(from, next) { after(from, next, days) } else { none }
}
