import codec
import sha256 { Sha256 }
import ./journey { Journey }

test "the first land begins with trees, between luggage and dogs" {
  terrain = generate(LandId {}).terrain
  expect terrain.subject(start) == :trees
  expect terrain.neighbors(start).map(place => terrain.subject(place)) == [:luggage, :dogs]
}

test "an id always gives the same land, and the next id gives another" {
  id = LandId { season: each(Season.all), number: land_count }
  expect generate(id) == generate(id)
  expect id.next().number == 1 and generate(id.next()) != generate(id)
}

// A save holds only its land's id. If this fails, then some players' journeys will start afresh,
// and friends on different versions will get different lands. Only change a digest if that's meant.
test "every land still has the subjects, drying and trails that saved journeys were made in" {
  set_time_limit(2m)
  (season, digest) = each(
    (Season.early, "cdb0ecf75fcd0a8b"),
    (Season.dry, "9f7ff1be0f833976"),
    (Season.drought, "25dfb09e005b5e84"),
  )
  var hash = Sha256()
  for number in 1..=500 {
    hash.add(outline(generate(LandId { season, number }).terrain) + "\n")
  }

  expect codec.hex(hash.digest()[..8]) == digest
}

fn outline(terrain: Terrain) -> Text {
  holes = terrain.waterholes.map(hole => "{hole.subject.name}:{hole.last_day}")
  trails = terrain.trails.map(trail => "{trail.a}-{trail.b}:{trail.days}")
  (holes + trails).join(" ")
}

test "every land can be made, and walked to the river" {
  set_time_limit(2m)
  season = each(Season.all)
  for number in 1..=land_count {
    land = generate(LandId { season, number })
    terrain = land.terrain
    expect Set.of(terrain.waterholes.map(hole => hole.subject)).size == season.columns().sum()
    expect terrain.subject(terrain.river()) == :rivers
    for hole in terrain.waterholes {
      own_samples = hole.subject.samples.words().list()
      expect hole.samples.size == 3 == own_samples.count(sample => hole.samples.has(sample))
    }

    for trail in terrain.trails {
      // The map draws every trail, but the rules would only find the first between two places.
      expect terrain.trails.count(other => other.joins(trail.a, trail.b)) == 1
      expect shared_words(terrain.subject(trail.a), terrain.subject(trail.b)).size
        >= if season == :early { 4 } else { 3 }
    }

    var journey = Journey(copy land)
    journey.follow(land.best.route)
    expect journey.stage() == :arrived and journey.day == land.best.arrival
  }
}

// Her memory counts every word in the table, so one that's on no trail could never be found.
test "a herd can cross to water on every word in the table, in some land" {
  set_time_limit(5m)
  var uncrossed = Set.of(lexicon.entries.map(entry => entry.word))
  for number in 1..=land_count {
    for season in Season.all {
      cross_every_trail(Journey(generate(LandId { season, number })), edit uncrossed)
    }

    if uncrossed.is_empty() { break }
  }

  expect uncrossed.keys() == []
}

// Walks on in every way that finds water at a new place, and strikes out each word that's accepted.
fn cross_every_trail(journey: Journey, edit uncrossed: Set<Text>) {
  if journey.stage() != :walking { return }
  terrain = journey.land.terrain
  for to in terrain.neighbors(journey.at) {
    if journey.stops.has(to) or not journey.would_find_water(to) { continue }
    var onward: Journey? = none
    for word in shared_words(terrain.subject(journey.at), terrain.subject(to)) {
      if onward is not none and not uncrossed.has(word) { continue }
      var tried = copy journey
      tried.cross(to, word) catch _ { continue }
      _ = uncrossed.swap_remove(word)
      onward = tried
    }

    if onward is some(next) { cross_every_trail(next, edit uncrossed) }
  }
}
