// Counts exactly how often each feature occurs, and ranks the features by that.
import sorted/numbers
import ./features { Feature, combinations, full_feature, has_feature, splitting_is_exact }
import ./trips { Trip }

// A feature's frequency is kept in 32 bits.
pub const max_trips = (1 << 32) - 1

// `uses` is the number of trips that have the feature.
pub data Counted { feature: Feature, uses: u32 }

// The more frequent feature is ahead. A tie goes to the lower district, then hour, then weather,
// then road, where a field that's left out is the lowest of all.
pub spec fn is_ahead(a: Counted, b: Counted) -> Bool {
  a.uses > b.uses or (a.uses == b.uses and a.feature < b.feature)
}

pub spec fn is_ranked(census: [Counted]) -> Bool {
  every j in 0..census.size {
    every i in 0..j { is_ahead(census[i], census[j]) }
  }
}

pub spec fn true_uses(trips: [Trip], feature: Feature) -> Int {
  trips.count(trip => has_feature(trip.conditions, feature))
}

// The census has the true count of each feature that the trips have, and has nothing else.
pub spec fn is_census_of(census: [Counted], trips: [Trip]) -> Bool {
  (every it in census { it.uses > 0 and it.uses == true_uses(trips, it.feature) })
    and every feature: Feature {
      if true_uses(trips, feature) > 0 {
        any it in census { it.feature == feature }
      }
    }
}

// Returns each feature that the trips have, once.
pub fn rank_features(trips: [Trip]) -> List<Counted> {
  require trips.size <= max_trips
  claim is_ranked(result) and is_census_of(result, trips)

  // Many trips are alike, so count whole trips first, and split each kind into features only once.
  rank(count_features(count_kinds(trips)))
}

// Counts the trips that have each full feature.
fn count_kinds(trips: [Trip]) -> Map<Feature, u32> {
  claim every _, count in result { count > 0 }
  claim every feature: Feature {
    uses_among(result.entry_list(), feature) == true_uses(trips, feature)
  }

  var kinds = Map<Feature, u32>()
  for done, trip in trips {
    invariant every feature: Feature {
      uses_among(kinds.entry_list(), feature) == true_uses(trips[..done], feature)
    }

    prove every feature: Feature {
      combinations(full_feature(trip.conditions)).count_of(feature)
        == Int(has_feature(trip.conditions, feature))
    } by {
      splitting_is_exact(trip.conditions, feature)
    }

    kinds.get_or_insert(full_feature(trip.conditions), 0) += 1
  }

  kinds
}

fn count_features(kinds: Map<Feature, u32>) -> Map<Feature, u32> {
  proved require every _, count in kinds { count > 0 }
  claim every _, count in result { count > 0 }
  claim every feature: Feature {
    (result.get(feature) else 0) == uses_among(kinds.entry_list(), feature)
  }

  var uses = Map<Feature, u32>()
  spec var done = 0
  for full, count in kinds {
    invariant every feature: Feature {
      (uses.get(feature) else 0) == uses_among(kinds.entry_list()[..done], feature)
    }

    add_uses(edit uses, combinations(full), count)
    spec done += 1
  }

  uses
}

inline fn add_uses(edit uses: Map<Feature, u32>, features: [Feature], count: u32) {
  proved require count > 0, every _, total in uses { total > 0 }
  claim every _, total in uses { total > 0 }
  claim every feature: Feature {
    (uses.get(feature) else 0)
      == ((old uses).get(feature) else 0) + count * features.count_of(feature)
  }

  for feature in features { uses.get_or_insert(feature, 0) += count }
}

spec fn uses_among(kinds: [MapEntry<Feature, u32>], feature: Feature) -> Int {
  kinds.sum(kind => kind.value * combinations(kind.key).count_of(feature))
}

fn rank(uses: Map<Feature, u32>) -> List<Counted> {
  claim is_ranked(result)
  claim result.size == uses.size and every it in result { uses.get(it.feature) == it.uses }
  claim every feature, _ in uses {
    any it in result { it.feature == feature }
  }

  var keys = uses.keys().map(feature => sort_key(Counted { feature, uses: uses[feature] }))

  // No two keys are equal, so once they're sorted, no two features are tied.
  prove every j in 0..keys.size {
    every i in 0..j { keys[i] != keys[j] }
  }

  numbers.sort_u64s(edit keys)
  keys.map(key => from_sort_key(key))
}

// One word has both parts, so that the vector sort can be used.
inline fn sort_key(counted: Counted) -> u64 {
  claim from_sort_key(result) == counted

  u64(max_trips - counted.uses) * (1 << 32) + u64(counted.feature)
}

inline fn from_sort_key(key: u64) -> Counted {
  Counted { feature: u32(key % (1 << 32)), uses: u32(max_trips - key / (1 << 32)) }
}
