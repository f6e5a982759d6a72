import ./journey { Journey }

test "the first land begins with trees, between luggage and dogs" {
  terrain = generate(LandId {}).terrain
  expect terrain.subject(start) == :trees
  expect terrain.neighbors(start).map(place => terrain.subject(place)) == [:luggage, :dogs]
}

test "an id always gives the same land, and the next id gives another" {
  id = LandId { season: each(Season.all), number: land_count }
  expect generate(id) == generate(id)
  expect id.next().number == 1 and generate(id.next()) != generate(id)
}

test "every land can be made, and walked to the river" {
  set_time_limit(2m)
  season = each(Season.all)
  for number in 1..=land_count {
    land = generate(LandId { season, number })
    terrain = land.terrain
    expect Set.of(terrain.waterholes.map(hole => hole.subject)).size == season.columns().sum()
    expect terrain.subject(terrain.river()) == :rivers
    for trail in terrain.trails {
      expect shared_words(terrain.subject(trail.a), terrain.subject(trail.b)).size >= 3
    }

    var journey = Journey(copy land)
    journey.follow(land.best.route)
    expect journey.stage() == :arrived and journey.day == land.best.arrival
  }
}
