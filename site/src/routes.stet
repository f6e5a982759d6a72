// What makes a route open, and the search that finds the quickest one.
import ./lexicon { is_listed, shared_words }
import ./terrain { Crossing, Terrain, longest_trail, season_days }

const latest_arrival = season_days + longest_trail

// Says that `route` takes a herd from `at` to the river by `deadline`. It follows the trails, finds
// water at every stop, and crosses each time on an unspent word that's listed under both subjects.
pub spec fn is_open(
  terrain: Terrain,
  at: Int,
  day: Int,
  spent: [Text],
  route: [Crossing],
  deadline: Int,
) -> Bool {
  if day > deadline or not terrain.has_place(at) { return false }
  if at == terrain.river() { return route.is_empty() }
  next = route.first() else return false
  days = terrain.trail_days(at, next.to) else return false

  day <= terrain.waterholes[at].last_day
    and is_listed(next.word, terrain.subject(at))
    and is_listed(next.word, terrain.subject(next.to))
    and not spent.has(next.word)
    and is_open(terrain, next.to, day + days, spent + [next.word], route[1..], deadline)
}

pub data Plan { route: List<Crossing>, arrival: Int }

// Says that no open route reaches the river before day `soonest`.
pub spec fn none_is_sooner(
  terrain: Terrain,
  at: Int,
  day: Int,
  spent: [Text],
  soonest: Int,
) -> Bool {
  every route: List<Crossing> {
    every deadline: Int {
      if is_open(terrain, at, day, spent, route, deadline) { soonest <= deadline }
    }
  }
}

// Returns the open route that reaches the river soonest, or none if no route is open.
pub fn quickest(terrain: Terrain, at: Int, day: Int, spent: [Text]) -> Plan? {
  claim if result is some(plan) { is_open(terrain, at, day, spent, plan.route, plan.arrival) }
  claim every route: List<Crossing> {
    every deadline: Int {
      if is_open(terrain, at, day, spent, route, deadline) {
        result is some(plan) and plan.arrival <= deadline
      }
    }
  }

  // Asking about the trail that it begins with gives the same route.
  claim if result is some(plan) and not plan.route.is_empty() {
    quickest_by(terrain, at, day, spent, plan.route[0].to) == plan
  }

  claim if result is some(plan) and not plan.route.is_empty() {
    is_best_on_its_trail(terrain, at, day, spent, plan)
  }

  for arrival in day..=max(day, latest_arrival) {
    if search(terrain, at, day, spent, arrival) is some(route) { return Plan { route, arrival } }
  }

  prove every route: List<Crossing> {
    every deadline: Int { not is_open(terrain, at, day, spent, route, deadline) }
  } by {
    ends_with_the_season(terrain, at, day, spent, route, deadline)
  }

  none
}

pub spec fn heads_for(route: [Crossing], to: Int) -> Bool {
  not route.is_empty() and route[0].to == to
}

// Says that no open route that begins with the same trail arrives sooner than `plan`, or on the
// same day by a first word that's earlier in the alphabet.
pub spec fn is_best_on_its_trail(
  terrain: Terrain,
  at: Int,
  day: Int,
  spent: [Text],
  plan: Plan,
) -> Bool {
  every route: List<Crossing> {
    every deadline: Int {
      if is_open(terrain, at, day, spent, route, deadline) and heads_for(route, plan.route[0].to) {
        plan.arrival < deadline
          or (plan.arrival == deadline and plan.route[0].word <= route[0].word)
      }
    }
  }
}

// Returns the best open route that begins with the trail to `to`, or none if no such route is open.
pub fn quickest_by(terrain: Terrain, at: Int, day: Int, spent: [Text], to: Int) -> Plan? {
  claim if result is some(plan) {
    heads_for(plan.route, to)
      and is_open(terrain, at, day, spent, plan.route, plan.arrival)
      and is_best_on_its_trail(terrain, at, day, spent, plan)
      and search_by(terrain, at, day, spent, to, plan.arrival) == plan.route
  }

  claim every route: List<Crossing> {
    every deadline: Int {
      if is_open(terrain, at, day, spent, route, deadline) and heads_for(route, to) {
        result is not none
      }
    }
  }

  if not terrain.has_water(at, day) or at == terrain.river() { return none }

  for arrival in day..=max(day, latest_arrival) {
    if search_by(terrain, at, day, spent, to, arrival) is some(route) {
      return Plan { route, arrival }
    }
  }

  prove every route: List<Crossing> {
    every deadline: Int {
      not (is_open(terrain, at, day, spent, route, deadline) and heads_for(route, to))
    }
  } by {
    ends_with_the_season(terrain, at, day, spent, route, deadline)
  }

  none
}

fn search(terrain: Terrain, at: Int, day: Int, spent: [Text], deadline: Int) -> List<Crossing>? {
  claim if result is some(route) { is_open(terrain, at, day, spent, route, deadline) }
  claim if result is none {
    every route: List<Crossing> { not is_open(terrain, at, day, spent, route, deadline) }
  }

  claim if result is some(route) and not route.is_empty() {
    search_by(terrain, at, day, spent, route[0].to, deadline) == route
  }

  claim every route: List<Crossing> {
    if result is some(found)
        and not found.is_empty()
        and is_open(terrain, at, day, spent, route, deadline)
        and heads_for(route, found[0].to) {
      found[0].word <= route[0].word
    }
  }

  if day > deadline or not terrain.has_water(at, day) { return none }
  if at == terrain.river() { return [] }

  for to in 0..terrain.waterholes.size {
    invariant every route: List<Crossing> {
      if is_open(terrain, at, day, spent, route, deadline) { route[0].to >= to }
    }

    if search_by(terrain, at, day, spent, to, deadline) is some(route) { return route }
  }

  none
}

// Looks only at the routes that begin with the trail to `to`.
fn search_by(
  terrain: Terrain,
  at: Int,
  day: Int,
  spent: [Text],
  to: Int,
  deadline: Int,
) -> List<Crossing>? {
  proved require terrain.has_water(at, day) and at != terrain.river()
  claim if result is some(found) {
    is_open(terrain, at, day, spent, found, deadline) and heads_for(found, to)
  }

  claim every route: List<Crossing> {
    if is_open(terrain, at, day, spent, route, deadline) and heads_for(route, to) {
      result is some(found) and found[0].word <= route[0].word
    }
  }

  days = try terrain.trail_days(at, to)

  // If the herd couldn't go on even after a free crossing, there's no need to try each word.
  if search(terrain, to, day + days, spent, deadline) is none {
    prove every route: List<Crossing> {
      if is_open(terrain, at, day, spent, route, deadline) { route[0].to != to }
    } by {
      open_with_fewer_spent(
        terrain,
        to,
        day + days,
        spent,
        spent + [route[0].word],
        route[1..],
        deadline,
      )
    }

    return none
  }

  words = shared_words(terrain.subject(at), terrain.subject(to)).sorted()
  for tried, word in words {
    invariant every route: List<Crossing> {
      if is_open(terrain, at, day, spent, route, deadline) and route[0].to == to {
        not words[..tried].has(route[0].word)
      }
    }

    if spent.has(word) { continue }
    if search(terrain, to, day + days, spent + [word], deadline) is some(rest) {
      return [Crossing { to, word }] + rest
    }
  }

  none
}

proof fn open_with_fewer_spent(
  terrain: Terrain,
  at: Int,
  day: Int,
  fewer: [Text],
  spent: [Text],
  route: [Crossing],
  deadline: Int,
) {
  require every word in fewer { spent.has(word) }
  claim if is_open(terrain, at, day, spent, route, deadline) {
    is_open(terrain, at, day, fewer, route, deadline)
  }

  if route.first() is some(next) and terrain.trail_days(at, next.to) is some(days) {
    open_with_fewer_spent(
      terrain,
      next.to,
      day + days,
      fewer + [next.word],
      spent + [next.word],
      route[1..],
      deadline,
    )
  }
}

// Every pool is dry by the end of the season, so the search needn't look past it.
proof fn ends_with_the_season(
  terrain: Terrain,
  at: Int,
  day: Int,
  spent: [Text],
  route: [Crossing],
  deadline: Int,
) {
  claim if is_open(terrain, at, day, spent, route, deadline) {
    is_open(terrain, at, day, spent, route, max(day, latest_arrival))
  }

  if route.first() is some(next) and terrain.trail_days(at, next.to) is some(days) {
    ends_with_the_season(terrain, next.to, day + days, spent + [next.word], route[1..], deadline)
  }
}

// A way on from `next.to` is also a way on from `at`, with that crossing in front.
pub proof fn crossing_gains_no_time(
  terrain: Terrain,
  at: Int,
  day: Int,
  spent: [Text],
  next: Crossing,
  days: Int,
  soonest: Int,
) {
  require none_is_sooner(terrain, at, day, spent, soonest)
  require terrain.trail_days(at, next.to) == days
  require at != terrain.river() and 0 <= day <= terrain.waterholes[at].last_day
  require is_listed(next.word, terrain.subject(at))
    and is_listed(next.word, terrain.subject(next.to))
    and not spent.has(next.word)
  claim none_is_sooner(terrain, next.to, day + days, spent + [next.word], soonest)

  prove every route: List<Crossing> {
    every deadline: Int {
      if is_open(terrain, next.to, day + days, spent + [next.word], route, deadline) {
        soonest <= deadline
      }
    }
  } by {
    open_routes_are_short(terrain, next.to, day + days, spent + [next.word], route, deadline)
    prove is_open(terrain, at, day, spent, [next] + route, deadline)
  }
}

// Each crossing takes a day or more, and none sets out after the season.
proof fn open_routes_are_short(
  terrain: Terrain,
  at: Int,
  day: Int,
  spent: [Text],
  route: [Crossing],
  deadline: Int,
) {
  claim if is_open(terrain, at, day, spent, route, deadline) {
    day <= deadline and route.size <= max(0, season_days + 1 - day)
  }

  if route.first() is some(next) and terrain.trail_days(at, next.to) is some(days) {
    open_routes_are_short(terrain, next.to, day + days, spent + [next.word], route[1..], deadline)
  }
}
