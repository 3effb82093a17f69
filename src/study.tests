import ./trips { Conditions }

const city = World { seed: 1, districts: 20 }
const small = Settings { slots: 64, private_slots: 16, epochs: 2 }

test "changing the held-back trips changes the errors, and nothing that's learned" {
  trips = city.make_trips(400)
  other = trips[..300] + trips[..50].map(trip => Trip { ..trip, had_claim: true })
  one = Study.run(city, trips, 300, small)
  two = Study.run(city, other, 300, small)
  expect one.learned == two.learned
  expect one.errors.shared_only.log_loss < two.errors.shared_only.log_loss
  expect two.held_back == Tally { trips: 50, claims: 50 } and two.training.trips == 300
}

test "without a world, only the true odds are missing" {
  trips = city.make_trips(200)
  made_up = Study.run(city, trips, 150, small)
  expect made_up.errors.truth is not none
  expect Study.run(none, trips, 150, small)
    == Study { ..made_up, errors: Errors { ..made_up.errors, truth: none } }
}

test "the last training trip is learned from" {
  trips = city.make_trips(20)
  var other = copy trips
  other[9].had_claim = not other[9].had_claim
  expect Study.run(city, trips, 10, small).learned != Study.run(city, other, 10, small).learned
}

test "with no room in the exact table, the two models are the same" {
  study = Study.run(city, city.make_trips(200), 150, Settings { ..small, private_slots: 0 })
  expect study.learned.with_private == study.learned.shared_only
  expect study.errors.with_private == study.errors.shared_only
}

test "a private slot tells a dangerous trip from a safe one, where one shared slot can't" {
  calm = Conditions { district: 1, hour: 10, weather: :clear, road: :street }
  wild = Conditions { ..calm, weather: :storm }
  trips = List.filled_by(600, i => Trip {
    conditions: if i % 2 == 0 { calm } else { wild },
    had_claim: i % 2 == 1,
  })

  study = Study.run(city, trips, 500, Settings { slots: 1, private_slots: 20, epochs: 2 })
  expect study.learned.with_private.weights.size == 21
  expect (study.errors.shared_only.brier - 0.25).abs() < 0.001
  expect study.errors.with_private.brier < 0.02
}

test "each model is balanced by its own amount, and nothing else that's learned changes" {
  trips = city.make_trips(400)
  fitted = Study.run(city, trips, 300, small).learned
  balanced = Study.run(city, trips, 300, Settings { ..small, balance: true }).learned
  expect Learned { ..balanced, shared_only: fitted.shared_only, with_private: fitted.with_private }
    == fitted

  claims = F64(trips[..300].count(trip => trip.had_claim))
  (before, after) =
    each((fitted.shared_only, balanced.shared_only), (fitted.with_private, balanced.with_private))
  expect Model.of(after.layout, before.bias, after.weights) == before
  expect (trips[..300].sum(trip => before.chance(trip.conditions)) - claims).abs() > 0.01
  expect (trips[..300].sum(trip => after.chance(trip.conditions)) - claims).abs() < 1e-5
}
