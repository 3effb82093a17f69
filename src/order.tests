import ./plain_report { in_plain_order }
import ./trips { Conditions }
import ./world { World }

fn ordered(take trips: List<Trip>) -> List<Trip> {
  put_in_training_order(edit trips)
  trips
}

test "it agrees with the plain version" (trips: List<Trip>) {
  expect ordered(trips) == in_plain_order(trips)
}

test "it agrees with the plain version when many trips are alike" {
  trips = World { seed: 1, districts: 2 }.make_trips(each(1, 2, 30, 2310))
  expect ordered(trips) == in_plain_order(trips)
}

test "ten trips are taken seven apart" {
  trips = List.filled_by(10, i => Trip {
    conditions: Conditions { district: 5, hour: u8(9 - i), weather: :fog, road: :dirt },
    had_claim: false,
  })

  expect ordered(trips).map(trip => Int(trip.conditions.hour)) == [0, 7, 4, 1, 8, 5, 2, 9, 6, 3]
}

// 0.618034 times 500,000 is exactly 309,017, which has no common factor with it, but isn't above.
test "the stride is the first number above the mark that shares no factor with the count" {
  (count, expected) = each(
    (1, 1),
    (2, 3),
    (6, 5),
    (20, 13),
    (500_000, 309_019),
    (1_000_000, 618_037),
    (4_294_967_295, 2_654_435_818),
  )
  expect stride(count) == expected
}
