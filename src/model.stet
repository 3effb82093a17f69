// A logistic model: a trip's log odds of a claim are a bias plus the weights of its features.
part model/training, model/lookahead, proofs/model

import ./features {
  Feature, combinations, features_per_trip, full_feature, has_feature, splitting_is_exact,
}
import ./layout { Layout }
import ./tally { Tally }
import ./trips { Conditions, Trip }

// Says where the weight of each of a trip's features is.
type Positions = [u32; features_per_trip]

pub type Model {
  pub readonly layout: Layout,
  pub readonly bias: F32,
  pub readonly weights: List<F32>,
}
  claim @weights.size == @layout.weight_count()

// Puts together a model that was fitted earlier.
pub fn Model.of(take layout: Layout, bias: F32, take weights: List<F32>) -> Model {
  require weights.size == layout.weight_count()

  Model { layout, bias, weights }
}

pub fn Model.with_bias(take self, bias: F32) -> Model { Model { ..self, bias } }

pub fn Model.log_odds(self, conditions: Conditions) -> F64 {
  claim identical(result, F64(plain_log_odds(@layout, @weights, @bias, conditions)))

  positions = positions_of(@layout, conditions)

  // Without this, the proof has to search through all 15 lookups.
  proof total_is_plain(@layout, @weights, @bias, conditions, positions)
  total(@weights, positions) + @bias
}

// Returns the chance of a claim, from 0 to 1.
pub fn Model.chance(self, conditions: Conditions) -> F64 { chance_at(@log_odds(conditions)) }

pub inline fn chance_at(log_odds: F64) -> F64 { 1.0 / (1.0 + (-log_odds).exp()) }

// Returns a trip's log odds without the bias.
pub inline fn Model.total_weight(self, conditions: Conditions) -> F32 {
  total(@weights, positions_of(@layout, conditions))
}

inline fn positions_of(layout: Layout, conditions: Conditions) -> Positions {
  claim every k in 0..features_per_trip {
    result[k] == layout.position(combinations(full_feature(conditions))[k])
  }

  claim every position in result { is_used_by(conditions, layout, position) } by {
    prove every feature in combinations(full_feature(conditions)) {
      has_feature(conditions, feature)
    } by {
      // This ties the masks that the code uses to the meaning of a feature.
      splitting_is_exact(conditions, feature)
    }
  }

  var positions = combinations(full_feature(conditions))
  for edit item in positions { item = layout.position(item) }
  positions
}

spec fn is_used_by(conditions: Conditions, layout: Layout, position: Int) -> Bool {
  any feature: Feature {
    has_feature(conditions, feature) and layout.position(feature) == position
  }
}

inline fn total(weights: [F32], positions: Positions) -> F32 {
  var sum = F32(0)
  for position in positions { sum += weights[position] }
  sum
}

// The program never runs this plain version. It says which weights may be read: one for each of the
// trip's features. Don't merge it with the code above, or one slip would change both.
fn plain_log_odds(layout: Layout, weights: [F32], bias: F32, conditions: Conditions) -> F32 {
  proved require weights.size == layout.weight_count()
  claim never panics

  var sum = F32(0)
  for feature in combinations(full_feature(conditions)) { sum += weights[layout.position(feature)] }
  sum + bias
}

// How the exact table's cells are arranged makes no difference to a prediction.
pub proof fn same_parts_same_chance(a: Model, b: Model, conditions: Conditions) {
  require a.layout.slots == b.layout.slots, a.layout.private == b.layout.private
  require a.layout.private.all_distinct(feature => feature)
  require identical(a.bias, b.bias), identical(a.weights, b.weights)
  claim identical(a.chance(conditions), b.chance(conditions))

  prove every feature: Feature { a.layout.position(feature) == b.layout.position(feature) }
  prove identical(a.log_odds(conditions), b.log_odds(conditions))
}
