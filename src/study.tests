const city = World { seed: 1, districts: 20 }
const small = Settings { slots: 64, epochs: 2 }

test "changing the held-back trips changes the errors, and nothing that's learned" {
  trips = city.make_trips(400)
  other = trips[..300] + trips[..50].map(trip => Trip { ..trip, had_claim: true })
  one = Study.run(city, trips, 300, small)
  two = Study.run(city, other, 300, small)
  expect one.learned == two.learned
  expect one.errors.hashed.log_loss < two.errors.hashed.log_loss
  expect two.held_back == Tally { trips: 50, claims: 50 } and two.training.trips == 300
}

test "the last training trip is learned from" {
  trips = city.make_trips(20)
  var other = copy trips
  other[9].had_claim = not other[9].had_claim
  expect Study.run(city, trips, 10, small).learned != Study.run(city, other, 10, small).learned
}
