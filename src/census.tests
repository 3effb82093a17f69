import ./features { describe }
import ./trips { Conditions }
import ./world { World }

fn plain_ranking(trips: [Trip]) -> List<Counted> {
  all = trips.map(trip => combinations(full_feature(trip.conditions)))
  Set.of(all.flat_map(features => copy features[..]))
    .map(feature => Counted { feature, uses: u32(all.count(features => features.has(feature))) })
    .sorted_by(it => (-Int(it.uses), it.feature))
}

test "it agrees with counting each feature separately" (seed: u64, others: List<Trip>) {
  trips = World { seed, districts: 3 }.make_trips(20) + others
  expect rank_features(trips) == plain_ranking(trips)
}

test "the order of the trips makes no difference" (trips: List<Trip>) {
  expect rank_features(trips.reversed()) == rank_features(trips)
}

test "ties go by district, hour, weather and road, with a field that's left out first" {
  wet = Conditions { district: 2, hour: 7, weather: :storm, road: :dirt }
  trips = [wet, Conditions { ..wet, district: 1, hour: 9 }].map(conditions => Trip {
    conditions,
    had_claim: false,
  })

  names = rank_features(trips).map(it => "{describe(it.feature)}: {it.uses}")
  expect names[..5] == ["dirt: 2", "storm: 2", "storm, dirt: 2", "07h: 1", "07h, dirt: 1"]
  expect names[11] == "district 1: 1" and names[19] == "district 2: 1"
}
