import ./fixtures { dogs, luggage, river, small_terrain, trees }
import ./terrain { Trail, Waterhole }

test "the route goes round a pool that would be dry, and may reach one on its last day" {
  plan = quickest(small_terrain(), trees, 0, []) else panic("no route")
  expect plan.route.map(crossing => crossing.to) == [luggage, dogs, river]
  expect plan.arrival == 4
}

test "the quickest route counts days and not crossings" {
  var terrain = small_terrain()
  terrain.waterholes[dogs].last_day = 9
  expect quickest(terrain, trees, 0, [])?.arrival == 4
}

test "no route is open to a herd that's a day late" {
  expect quickest(small_terrain(), trees, 1, []) is none
}

test "no route is open once a trail's words are all spent" {
  expect quickest(small_terrain(), trees, 0, ["box", "case", "key"]) is not none
  expect quickest(small_terrain(), trees, 0, ["box", "case", "key", "trunk"]) is none
}

test "a word is saved for the trail that has no other" {
  // Only SEAL joins mail to sea life, and it also joins royalty to mail.
  terrain = Terrain {
    waterholes: [
      Waterhole { subject: :royalty },
      Waterhole { subject: :mail },
      Waterhole { subject: :sea_life },
    ],
    trails: [Trail { a: 0, b: 1, days: 1 }, Trail { a: 1, b: 2, days: 1 }],
  }

  plan = quickest(terrain, 0, 0, ["order"]) else panic("no route")
  expect plan.route.map(crossing => crossing.word) == ["subject", "seal"]
  expect quickest(terrain, 0, 0, ["order", "subject"]) is none
}
