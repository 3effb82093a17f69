// A logistic model: a trip's log odds of a claim are a bias plus the weights of its features.
import ./features { combinations, features_per_trip, full_feature }
import ./layout { Layout }
import ./trips { Conditions, Trip }

// The learning rate falls in a straight line from this to 0, over the whole of training.
const first_rate = 0.01

type Positions = [u32; features_per_trip]

pub type Model {
  pub readonly layout: Layout,
  pub readonly bias: F32,
  pub readonly weights: List<F32>,
}
  claim @weights.size == @layout.weight_count()

// Fits by stochastic gradient descent on the log loss. Each epoch takes the trips in order.
pub simd fn Model.fit(take layout: Layout, trips: [Trip], epochs: Size) -> Model {
  claim result.layout == old layout

  var weights = List.filled(layout.weight_count(), F32(0)), bias = F32(average_log_odds(trips))
  var steps_left = F64(epochs) * F64(trips.size)
  rate_per_step = first_rate / steps_left
  for _ in 0..epochs {
    for trip in trips {
      positions = positions_of(layout, trip.conditions)
      predicted = 1.0 / (1.0 + (-(total(weights, positions) + bias)).exp())
      change = F32(rate_per_step * steps_left) * (F32(Int(trip.had_claim)) - predicted)

      // If two of this trip's features share a slot, it counted twice, and so it changes twice.
      for position in positions { weights[position] += change }
      bias += change
      steps_left -= 1.0
    }
  }

  Model { layout, bias, weights }
}

pub fn Model.log_odds(self, conditions: Conditions) -> F64 {
  total(@weights, positions_of(@layout, conditions)) + @bias
}

// Counting one more trip of each kind keeps this finite when no trip had a claim, or all did.
pub fn average_log_odds(trips: [Trip]) -> F64 {
  claims = trips.count(trip => trip.had_claim)
  (F64(claims + 1) / F64(trips.size - claims + 1)).ln()
}

inline fn positions_of(layout: Layout, conditions: Conditions) -> Positions {
  var positions = combinations(full_feature(conditions))
  for edit item in positions { item = layout.position(item) }
  positions
}

inline fn total(weights: [F32], positions: Positions) -> F32 {
  var sum = F32(0)
  for position in positions { sum += weights[position] }
  sum
}
