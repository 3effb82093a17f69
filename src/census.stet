// Counts exactly how often each feature occurs, and ranks the features by that.
import sorted/numbers
import ./features { Feature, combinations, full_feature }
import ./trips { Trip }

// A feature's frequency is kept in 32 bits.
pub const max_trips = (1 << 32) - 1

// `uses` is the number of trips that have the feature.
pub data Counted { feature: Feature, uses: u32 }

// The more frequent feature is ahead. A tie goes to the lower district, then hour, then weather,
// then road, where a field that's left out is the lowest of all.
pub spec fn is_ahead(a: Counted, b: Counted) -> Bool {
  a.uses > b.uses or (a.uses == b.uses and a.feature < b.feature)
}

pub spec fn is_ranked(census: [Counted]) -> Bool {
  every j in 0..census.size {
    every i in 0..j { is_ahead(census[i], census[j]) }
  }
}

// Returns each feature that the trips have, once.
pub fn rank_features(trips: [Trip]) -> List<Counted> {
  require trips.size <= max_trips
  claim is_ranked(result)

  // Many trips are alike, so count whole trips first, and split each kind into features only once.
  var kinds = Map<Feature, u32>(), uses = Map<Feature, u32>()
  for trip in trips { kinds.get_or_insert(full_feature(trip.conditions), 0) += 1 }
  for full, count in kinds {
    for feature in combinations(full) { uses.get_or_insert(feature, 0) += count }
  }

  rank(uses)
}

fn rank(uses: Map<Feature, u32>) -> List<Counted> {
  claim is_ranked(result)
  claim result.size == uses.size and every it in result { uses.get(it.feature) == it.uses }

  var keys = uses.keys().map(feature => sort_key(Counted { feature, uses: uses[feature] }))

  // No two keys are equal, so once they're sorted, no two features are tied.
  prove every j in 0..keys.size {
    every i in 0..j { keys[i] != keys[j] }
  }

  numbers.sort_u64s(edit keys)
  keys.map(key => from_sort_key(key))
}

// One word has both parts, so that the vector sort can be used.
inline fn sort_key(counted: Counted) -> u64 {
  claim from_sort_key(result) == counted

  u64(max_trips - counted.uses) * (1 << 32) + u64(counted.feature)
}

inline fn from_sort_key(key: u64) -> Counted {
  Counted { feature: u32(key % (1 << 32)), uses: u32(max_trips - key / (1 << 32)) }
}
