// A logistic model: a trip's log odds of a claim are a bias plus the weights of its features.
import ./features {
  Feature, combinations, features_per_trip, full_feature, has_feature, splitting_is_exact,
}
import ./layout { Layout }
import ./trips { Conditions, Trip }

// The learning rate falls in a straight line from this to 0, over the whole of training.
const first_rate = 0.01

// Trips come well mixed, so in large tables nearly every lookup would wait for memory. Each trip's
// weights are therefore found and fetched this many trips early, and its cells twice as early.
const lead = 8

type Positions = [u32; features_per_trip]

pub type Model {
  pub readonly layout: Layout,
  pub readonly bias: F32,
  pub readonly weights: List<F32>,
}
  claim @weights.size == @layout.weight_count()

// Puts together a model that was fitted earlier.
pub fn Model.of(take layout: Layout, bias: F32, take weights: List<F32>) -> Model {
  require weights.size == layout.weight_count()

  Model { layout, bias, weights }
}

pub fn Model.with_bias(take self, bias: F32) -> Model { Model { ..self, bias } }

// Fits by stochastic gradient descent on the log loss. Each epoch takes the trips in order.
pub simd fn Model.fit(take layout: Layout, trips: [Trip], epochs: Size) -> Model {
  claim result.layout == old layout
  claim same as plain_fit

  var weights = List.filled(layout.weight_count(), F32(0)), bias = F32(average_log_odds(trips))
  var steps_left = F64(epochs) * F64(trips.size)
  rate_per_step = first_rate / steps_left
  for _ in 0..epochs {
    var coming = [[u32(0); features_per_trip]; lead]
    for at in 0..min(lead, trips.size) { coming[at] = positions_of(layout, trips[at].conditions) }

    for at, trip in trips {
      invariant every next in at..min(at + lead, trips.size) {
        coming[next % lead] == positions_of(layout, trips[next].conditions)
      }

      rate = F32(rate_per_step * steps_left)
      learn_from(trip, layout, edit weights, edit bias, rate, coming[at % lead])
      steps_left -= 1.0
      if trips.get(at + 2 * lead) is some(later) { prefetch_cells(layout, later.conditions) }
      if trips.get(at + lead) is some(next) {
        coming[at % lead] = positions_of(layout, next.conditions)
        prefetch_weights(weights, coming[at % lead])
      }
    }
  }

  Model { layout, bias, weights }
}

// A table that's smaller than these limits stays in the cache, and prefetching only slows it down.
inline fn prefetch_cells(layout: Layout, conditions: Conditions) {
  if layout.private.size < 100_000 { return }
  for feature in combinations(full_feature(conditions)) { layout.prefetch(feature) }
}

inline fn prefetch_weights(weights: [F32], positions: Positions) {
  if weights.size < 250_000 { return }
  for position in positions { weights.prefetch(position) }
}

// Takes one step of gradient descent.
inline fn learn_from(
  trip: Trip,
  layout: Layout,
  edit weights: [F32],
  edit bias: F32,
  rate: F32,
  positions: Positions,
) {
  proved require weights.size == layout.weight_count()
  proved require positions == positions_of(layout, trip.conditions)
  claim same as plain_learn_from

  // A trip changes no weight but those of its own features.
  claim every at in 0..weights.size {
    is_used_by(trip.conditions, layout, at) or identical(weights[at], (old weights)[at])
  }

  proof total_is_plain(layout, weights, bias, trip.conditions, positions)
  predicted = 1.0 / (1.0 + (-(total(weights, positions) + bias)).exp())
  change = rate * (F32(Int(trip.had_claim)) - predicted)

  // If two of this trip's features share a slot, it counted twice, and so it changes twice.
  for position in positions { weights[position] += change }
  bias += change
}

spec fn is_used_by(conditions: Conditions, layout: Layout, position: Int) -> Bool {
  any feature: Feature {
    has_feature(conditions, feature) and layout.position(feature) == position
  }
}

pub fn Model.log_odds(self, conditions: Conditions) -> F64 {
  claim identical(result, F64(plain_log_odds(@layout, @weights, @bias, conditions)))

  positions = positions_of(@layout, conditions)

  // Without this, the proof has to search through all 15 lookups.
  proof total_is_plain(@layout, @weights, @bias, conditions, positions)
  total(@weights, positions) + @bias
}

// Returns the chance of a claim, from 0 to 1.
pub fn Model.chance(self, conditions: Conditions) -> F64 { chance_at(@log_odds(conditions)) }

pub inline fn chance_at(log_odds: F64) -> F64 { 1.0 / (1.0 + (-log_odds).exp()) }

// Returns a trip's log odds without the bias.
pub inline fn Model.total_weight(self, conditions: Conditions) -> F32 {
  total(@weights, positions_of(@layout, conditions))
}

// How the exact table's cells are arranged makes no difference to a prediction.
pub proof fn same_parts_same_chance(a: Model, b: Model, conditions: Conditions) {
  require a.layout.slots == b.layout.slots, a.layout.private == b.layout.private
  require a.layout.private.all_distinct(feature => feature)
  require identical(a.bias, b.bias), identical(a.weights, b.weights)
  claim identical(a.chance(conditions), b.chance(conditions))

  prove every feature: Feature { a.layout.position(feature) == b.layout.position(feature) }
  prove identical(a.log_odds(conditions), b.log_odds(conditions))
}

// Counting one more trip of each kind keeps this finite when no trip had a claim, or all did.
pub fn average_log_odds(trips: [Trip]) -> F64 {
  claims = trips.count(trip => trip.had_claim)
  (F64(claims + 1) / F64(trips.size - claims + 1)).ln()
}

inline fn positions_of(layout: Layout, conditions: Conditions) -> Positions {
  claim every k in 0..features_per_trip {
    result[k] == layout.position(combinations(full_feature(conditions))[k])
  }

  claim every position in result { is_used_by(conditions, layout, position) } by {
    prove every feature in combinations(full_feature(conditions)) {
      has_feature(conditions, feature)
    } by {
      // This ties the masks that the code uses to the meaning of a feature.
      splitting_is_exact(conditions, feature)
    }
  }

  var positions = combinations(full_feature(conditions))
  for edit item in positions { item = layout.position(item) }
  positions
}

inline fn total(weights: [F32], positions: Positions) -> F32 {
  var sum = F32(0)
  for position in positions { sum += weights[position] }
  sum
}

// The plain versions below never run. They say which weights may be read and changed: one for each
// of the trip's features, which is looked up as it's needed. Don't merge them with the code above,
// or one slip would change both.
fn plain_log_odds(layout: Layout, weights: [F32], bias: F32, conditions: Conditions) -> F32 {
  proved require weights.size == layout.weight_count()
  claim never panics

  var sum = F32(0)
  for feature in combinations(full_feature(conditions)) { sum += weights[layout.position(feature)] }
  sum + bias
}

fn plain_learn_from(trip: Trip, layout: Layout, edit weights: [F32], edit bias: F32, rate: F32) {
  proved require weights.size == layout.weight_count()
  claim never panics

  predicted = 1.0 / (1.0 + (-plain_log_odds(layout, weights, bias, trip.conditions)).exp())
  change = rate * (F32(Int(trip.had_claim)) - predicted)
  for feature in combinations(full_feature(trip.conditions)) {
    weights[layout.position(feature)] += change
  }

  bias += change
}

fn plain_fit(take layout: Layout, trips: [Trip], epochs: Size) -> Model {
  var weights = List.filled(layout.weight_count(), F32(0)), bias = F32(average_log_odds(trips))
  var steps_left = F64(epochs) * F64(trips.size)
  rate_per_step = first_rate / steps_left
  for _ in 0..epochs {
    for trip in trips {
      plain_learn_from(trip, layout, edit weights, edit bias, F32(rate_per_step * steps_left))
      steps_left -= 1.0
    }
  }

  Model { layout, bias, weights }
}

proof fn total_is_plain(
  layout: Layout,
  weights: [F32],
  bias: F32,
  conditions: Conditions,
  positions: Positions,
) {
  require weights.size == layout.weight_count()
  require every k in 0..features_per_trip {
    positions[k] == layout.position(combinations(full_feature(conditions))[k])
  }

  claim identical(
    total(weights, positions) + bias,
    plain_log_odds(layout, weights, bias, conditions),
  )
}
