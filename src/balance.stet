// Balances a fitted model, so that it expects as many claims of some trips as they had.
import ./model { Model, chance_at }
import ./tally { Tally }
import ./trips { Trip }

// Chances are added up in whole units, this many to a claim. A sum of floats would lose more than
// one step of the bias makes up for, on a large file that's nearly all claims.
const units_per_claim = 1 << 62

const block_size = 256

inline fn in_units(chance: F64) -> Int {
  (chance * F64(units_per_claim)).to_int() else panic("a chance isn't a number")
}

// Moves the bias until these trips' chances add up to their claims. No bias will do if they had no
// claims, or nothing but claims.
pub fn balanced(take model: Model, trips: [Trip]) -> Model {
  claim identical(result.layout, (old model).layout)
    and identical(result.weights, (old model).weights)
  claim if trips.all(trip => trip.had_claim) or not trips.any(trip => trip.had_claim) {
    identical(result, old model)
  } else {
    result.bias.is_finite()
      and is_balancing(result.bias, totals_of(result, trips), trips.count(trip => trip.had_claim))
  }

  claims = Tally.of(trips).claims
  if claims == 0 or claims == trips.size { return model }
  totals = trips.map(trip => model.total_weight(trip.conditions))
  model.with_bias(closest_bias(totals, claims))
}

// Each trip is given as the total of its features' weights, so no weight is looked up twice.
//
// The chances rise with the bias, so this halves the range of all finite F32s until two neighbors
// are left. That takes 32 passes at most, however far off the fitted bias was.
fn closest_bias(totals: [F32], claims: Size) -> F32 {
  claim result.is_finite()
  claim is_balancing(result, totals, claims)

  target = i128(claims) * units_per_claim
  var low = F32.min_value().ordered_bits(), high = F32.max_value().ordered_bits()
  while high - low > 1 {
    invariant F32.min_value().ordered_bits() <= low < high <= F32.max_value().ordered_bits()
    invariant low == F32.min_value().ordered_bits()
      or surplus(totals, claims, F32.from_ordered_bits(low)) < 0
    invariant high == F32.max_value().ordered_bits()
      or surplus(totals, claims, F32.from_ordered_bits(high)) >= 0

    middle = low + (high - low) / 2
    if expected_units(totals, F32.from_ordered_bits(middle)) < target {
      low = middle
    } else {
      high = middle
    }
  }

  (under, over) = (F32.from_ordered_bits(low), F32.from_ordered_bits(high))
  shortfall = target - expected_units(totals, under)
  excess = expected_units(totals, over) - target
  prove if surplus(totals, claims, F32.min_value())
      < 0
      <= surplus(totals, claims, F32.max_value()) {
    is_closer_side(totals, claims, low, if shortfall < excess { under } else { over })
  }

  if shortfall < excess { under } else { over }
}

// The bias is added in single precision, as it is when a trip is priced. The chances are worked out
// a block at a time, since that loop is only vectorized when it's apart from the sum.
simd fn expected_units(totals: [F32], bias: F32) -> i128 {
  claim result == surplus(totals, 0, bias)

  var sum: i128 = 0, chances = [0.0; block_size]
  var done = 0
  while done < totals.size {
    // Adding up whole blocks gives the same sum as taking the trips one at a time.
    invariant 0 <= done <= totals.size and sum == surplus(totals[..done], 0, bias)

    block = totals[done..].first_items(block_size)
    for at, total in block { chances[at] = chance_at(total + bias) }

    for at in 0..block.size {
      invariant sum == surplus(totals[..done + at], 0, bias)

      sum += in_units(chances[at])
    }

    done += block.size
  }

  sum
}

spec fn totals_of(model: Model, trips: [Trip]) -> [F32] {
  trips.map(trip => model.total_weight(trip.conditions))
}

// Whatever its bias, the chances that balancing adds up are the ones that a model gives.
pub proof fn balancing_adds_the_real_chances(model: Model, other: Model, trips: [Trip], at: Size) {
  require at < trips.size
  require identical(model.layout, other.layout), identical(model.weights, other.weights)
  claim identical(
    other.chance(trips[at].conditions),
    chance_at(totals_of(model, trips)[at] + other.bias),
  )
}

// If the claims are within the bias's reach, they lie between what two neighboring F32s expect, and
// this is the closer of those.
spec fn is_balancing(bias: F32, totals: [F32], claims: Int) -> Bool {
  if surplus(totals, claims, F32.min_value()) < 0 <= surplus(totals, claims, F32.max_value()) {
    any rank: u32 { is_closer_side(totals, claims, rank, bias) }
  }
}

// How many more claims are expected than there were, in 2^62ths of a claim.
spec fn surplus(totals: [F32], claims: Int, bias: F32) -> Int {
  totals.sum(total => plain_units(chance_at(total + bias))) - claims * (1 << 62)
}

spec fn plain_units(chance: F64) -> Int { (chance * 4611686018427387904.0).to_int() else 0 }

// The F32 of this rank expects too few claims, the next one up doesn't, and `bias` is the closer.
spec fn is_closer_side(totals: [F32], claims: Int, rank: u32, bias: F32) -> Bool {
  if rank == u32.max_value() { return false }
  under = F32.from_ordered_bits(rank)
  over = F32.from_ordered_bits(u32(rank + 1))
  shortfall = -surplus(totals, claims, under)
  excess = surplus(totals, claims, over)
  shortfall > 0
    and excess >= 0
    and (identical(bias, under) or identical(bias, over))
    and surplus(totals, claims, bias).abs() == min(shortfall, excess)
}
