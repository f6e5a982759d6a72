import ./test_helpers/fixtures { small_land, small_river, small_terrain }
import ./test_helpers/places { dogs, luggage, trees }

test "three good words lead to the river" {
  var journey = Journey(small_land())
  journey.cross(luggage, "trunk")
  journey.cross(dogs, "tag")
  expect journey.stage() == :walking
  journey.cross(small_river, "paddle")
  expect (journey.stage(), journey.day) == (Stage.arrived, 4)
  expect journey.stops == [trees, luggage, dogs, small_river]
  expect journey.cross(dogs, "lap") fails Refusal.journey_over
}

test "a word has to belong to both ends" {
  var journey = Journey(small_land())
  expect journey.cross(luggage, each("bark", "tag", "seal", "oak", "")) fails Refusal.not_listed
}

test "a word can't be used again, even to walk back" {
  var journey = Journey(small_land())
  journey.cross(luggage, "trunk")
  expect journey.cross(trees, "trunk") fails Refusal.already_used
  journey.cross(trees, "box")
  expect journey.stage() == :walking and journey.way_on() is none
}

test "the herd keeps to the trails" {
  var journey = Journey(small_land())
  expect journey.cross(each(small_river, trees, -1, 4), "branch") fails Refusal.no_trail
}

test "a good word to a dry pool is accepted, and strands the herd" {
  var journey = Journey(small_land())
  journey.cross(dogs, "bark")
  expect journey.stage() == :stranded and journey.way_on() is none
  expect journey.cross(small_river, "paddle") fails Refusal.journey_over
}

test "a schedule that closes every route makes no land" {
  var terrain = small_terrain()
  terrain.waterholes[dogs].last_day = 1
  expect Land.from_terrain(terrain) is none
}
