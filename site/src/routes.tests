import ./subjects { Subject }
import ./terrain { Trail, Waterhole }
import ./test_helpers/fixtures { small_river, small_terrain }
import ./test_helpers/places { dogs, luggage, trees }

test "the route goes round a pool that would be dry, and may reach one on its last day" {
  plan = quickest(Position { terrain: small_terrain() }) else panic("no route")
  expect plan.route.map(crossing => crossing.to) == [luggage, dogs, small_river]
  expect plan.arrival == 4
}

test "the quickest route counts days and not crossings" {
  var terrain = small_terrain()
  terrain.waterholes[dogs].last_day = 9
  expect quickest(Position { terrain })?.arrival == 4
}

test "no route is open to a herd that's a day late" {
  expect quickest(Position { terrain: small_terrain(), day: 1 }) is none
}

test "no route is open once a trail's words are all spent" {
  expect quickest(Position { terrain: small_terrain(), spent: ["box", "case", "key"] }) is not none
  expect quickest(Position { terrain: small_terrain(), spent: ["box", "case", "key", "trunk"] })
    is none
}

test "a word is saved for the trail that has no other" {
  // Only SEAL joins mail to sea life, and it also joins royalty to mail.
  terrain = Terrain {
    waterholes: [
      Waterhole { subject: :royalty },
      Waterhole { subject: :mail },
      Waterhole { subject: :sea_life },
    ],
    trails: [Trail { a: 0, b: 1, days: 1 }, Trail { a: 1, b: 2, days: 1 }],
  }

  plan = quickest(Position { terrain, spent: ["order"] }) else panic("no route")
  expect plan.route.map(crossing => crossing.word) == ["subject", "seal"]
  expect quickest(Position { terrain, spent: ["order", "subject"] }) is none
}

test "the route by a given trail may be slower than the quickest, or closed" {
  var terrain = small_terrain()
  expect quickest(Position { terrain }, :trail_to(each(dogs, small_river, trees, -1, 4))) is none
  terrain.waterholes[dogs].last_day = 3
  expect quickest(Position { terrain }, :trail_to(dogs))?.arrival == 5
  expect quickest(Position { terrain }, :trail_to(luggage))?.arrival == 4
  expect quickest(Position { terrain, spent: ["box", "case", "key", "trunk"] }, :trail_to(luggage))
    is none
}

test "no trail leads on from a dry pool or the river" {
  var terrain = small_terrain()
  expect quickest(Position { terrain, at: dogs, day: 2 }, :trail_to(small_river))?.arrival == 4
  expect quickest(Position { terrain, at: dogs, day: 3 }, :trail_to(small_river)) is none
  terrain.waterholes[dogs].last_day = 9
  expect quickest(Position { terrain, at: small_river }, :trail_to(dogs)) is none
}

test "the route by a given trail may turn back, on another word" {
  var terrain = small_terrain()
  terrain.waterholes[dogs].last_day = 9
  plan = quickest(Position { terrain, at: luggage, day: 1, spent: ["box"] }, :trail_to(trees))
    else panic("no route")
  expect plan.route.map(crossing => crossing.to) == [trees, luggage, dogs, small_river]
  expect plan.route[..2].map(crossing => crossing.word) == ["case", "key"] and plan.arrival == 6
}

test "a given trail's first word is passed over if the quickest way on needs it" {
  // ORDER, SEAL and SUBJECT join royalty to mail. Without SEAL, the herd has to go round by dogs.
  subjects: List<Subject> = [:royalty, :mail, :dogs, :sea_life]
  terrain = Terrain {
    waterholes: subjects.map(subject => Waterhole { subject }),
    trails: [(0, 1), (1, 2), (1, 3), (2, 3)].map(((a, b)) => Trail { a, b, days: 1 }),
  }

  for (spent, word, arrival) in [(0, "order", 2), (1, "subject", 2), (2, "seal", 3)] {
    words: List<Text> = ["order", "subject"]
    plan =
      quickest(Position { terrain, spent: words[..spent] }, :trail_to(1)) else panic("no route")
    expect plan.route[0].word == word and plan.arrival == arrival
  }
}
