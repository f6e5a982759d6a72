fn record_with(stars: fn(Int) -> Int) -> Record {
  var record = Record()
  for number in 1..=land_count {
    if stars(number) == 0 { continue }
    record.merge(LandId { number }, Chapter { best: Score { stars: stars(number), days: 7 } })
  }

  record
}

test "once every land has a best, Next land looks for a missing star, and then just goes on" {
  record = record_with(number => if number == 40 { 2 } else { 3 })
  expect record.next_land(LandId { number: 100 }).number == 40
  expect record.next_land(LandId { number: 40 }).number == 41
  expect record_with(_ => 3).next_land(LandId { number: 500 }) == LandId { number: 1 }
}

test "a land with no best comes before a nearer one that lacks a star" {
  record = record_with(number => if number == 99 { 0 } else { 1 })
  expect record.next_land(LandId { number: 100 }).number == 99
  expect record.next_land(LandId { season: :dry, number: 100 }).number == 101
}
