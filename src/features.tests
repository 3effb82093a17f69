import ./trips { max_district }

fn names_of(conditions: Conditions) -> List<Text> {
  combinations(full_feature(conditions)).map(feature => describe(feature))
}

test "a trip has each combination of its conditions once" (conditions: Conditions) {
  Conditions { district, hour, weather, road } = conditions
  var expected = List<Text>()
  for part in ["district {district}", "{Int(hour).zero_pad(2)}h", "{weather.name}", "{road.name}"] {
    expected += expected.map(earlier => "{earlier}, {part}") + [part]
  }

  expect names_of(conditions).sorted() == expected.sorted()
}

test "the smallest and largest values keep to their own bits" {
  first = Conditions { district: 1, hour: 0, weather: :clear, road: :street }
  last = Conditions { district: max_district, hour: 23, weather: :fog, road: :dirt }
  expect describe(full_feature(first)) == "district 1, 00h, clear, street"
  expect describe(full_feature(last)) == "district 1048575, 23h, fog, dirt"
}

test "similar features spread evenly, whatever the number of slots" {
  slots = each(1, 7, 16)
  var loads = List.filled(slots, 0)
  for district in 1..=500 * slots {
    conditions = Conditions { district: u32(district), hour: 8, weather: :fog, road: :dirt }
    loads[slot_of(full_feature(conditions), slots)] += 1
  }

  expect loads.all(load => 420 < load < 580)
}
