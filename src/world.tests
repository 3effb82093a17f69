const city = World { seed: 1, districts: 50 }

test "more trips only add to the end, even across a block's edge" {
  count = each(0, 1, block_size, block_size + 1)
  expect city.make_trips(block_size + 9)[..count] == city.make_trips(count)
}

test "each block and each seed has trips of its own" {
  made = city.make_trips(block_size + 20)
  expect made[..20] != made[block_size..]
  expect made[..20] != World { ..city, seed: 2 }.make_trips(20)
}

test "every trip is in one of the world's districts" (world: World) {
  expect world.make_trips(50).all(trip => trip.conditions.district <= world.districts)
}

test "every district, hour, weather and road turns up" {
  seen = city.make_trips(5000).map(trip => trip.conditions)
  expect Set.of(seen.map(it => it.district)).size == 50
  expect Set.of(seen.map(it => it.hour)).size == 24
  expect Set.of(seen.map(it => it.weather)).size == Weather.all.size
  expect Set.of(seen.map(it => it.road)).size == Road.all.size
}

test "claims happen about as often as the true odds say" {
  var expected = 0.0, claims = 0
  for trip in city.make_trips(40_000) {
    odds = city.log_odds(trip.conditions).exp()
    expected += odds / (1.0 + odds)
    claims += Int(trip.had_claim)
  }

  expect (F64(claims) - expected).abs() < 3.0 * expected.sqrt()
}

test "the seed decides both where the trips go and how dangerous that is" {
  other = World { ..city, seed: 2 }
  conditions = city.make_trips(20).map(trip => trip.conditions)
  expect conditions != other.make_trips(20).map(trip => trip.conditions)
  expect conditions.all(it => city.log_odds(it) != other.log_odds(it))
}
