// Fits a model's weights and bias to some trips.
part of model

// The learning rate falls in a straight line from this to 0, over the whole of training.
const first_rate = 0.01

// Fits by stochastic gradient descent on the log loss. Each epoch takes the trips in order.
pub simd fn Model.fit(take layout: Layout, trips: [Trip], epochs: Size) -> Model {
  claim result.layout == old layout
  claim same as plain_fit

  var weights = List.filled(layout.weight_count(), F32(0))
  var bias = F32(Tally.of(trips).average_log_odds())
  var steps_left = F64(epochs) * F64(trips.size)
  rate_per_step = first_rate / steps_left
  for _ in 0..epochs {
    var ahead = Lookahead.new(layout, trips)
    for at, trip in trips {
      invariant ahead.is_ready_for(at, layout, trips)

      rate = F32(rate_per_step * steps_left)
      learn_from(trip, layout, edit weights, edit bias, rate, ahead.positions(at))
      steps_left -= 1.0
      ahead.move_past(at, layout, trips, weights)
    }
  }

  Model { layout, bias, weights }
}

// Takes one step of gradient descent. Only the claims and their proofs use `layout`, to say that
// `positions` are those of the trip's own weights.
inline fn learn_from(
  trip: Trip,
  layout: Layout,
  edit weights: [F32],
  edit bias: F32,
  rate: F32,
  positions: Positions,
) {
  proved require weights.size == layout.weight_count()
  proved require positions == positions_of(layout, trip.conditions)
  claim same as plain_learn_from

  // A trip changes no weight but those of its own features.
  claim every at in 0..weights.size {
    is_used_by(trip.conditions, layout, at) or identical(weights[at], (old weights)[at])
  }

  proof total_is_plain(layout, weights, bias, trip.conditions, positions)
  predicted = 1.0 / (1.0 + (-(total(weights, positions) + bias)).exp())
  change = rate * (F32(Int(trip.had_claim)) - predicted)

  // If two of this trip's features share a slot, it counted twice, and so it changes twice.
  for position in positions { weights[position] += change }
  bias += change
}

// The program never runs these plain versions. They say which weights may be changed: one for each
// of the trip's features, which is looked up as it's needed. Don't merge them with the code above,
// or one slip would change both.
fn plain_fit(take layout: Layout, trips: [Trip], epochs: Size) -> Model {
  var weights = List.filled(layout.weight_count(), F32(0))
  var bias = F32(Tally.of(trips).average_log_odds())
  var steps_left = F64(epochs) * F64(trips.size)
  rate_per_step = first_rate / steps_left
  for _ in 0..epochs {
    for trip in trips {
      plain_learn_from(trip, layout, edit weights, edit bias, F32(rate_per_step * steps_left))
      steps_left -= 1.0
    }
  }

  Model { layout, bias, weights }
}

fn plain_learn_from(trip: Trip, layout: Layout, edit weights: [F32], edit bias: F32, rate: F32) {
  proved require weights.size == layout.weight_count()
  claim never panics

  predicted = 1.0 / (1.0 + (-plain_log_odds(layout, weights, bias, trip.conditions)).exp())
  change = rate * (F32(Int(trip.had_claim)) - predicted)
  for feature in combinations(full_feature(trip.conditions)) {
    weights[layout.position(feature)] += change
  }

  bias += change
}
