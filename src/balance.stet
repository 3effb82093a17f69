// Finds the bias at which some trips' chances add up to the number of claims that they had. Each
// trip is given as the total of its features' weights, so no weight is looked up twice.

// Chances are added up in whole units, this many to a claim. A sum of floats would lose more than
// one step of the bias makes up for, on a large file that's nearly all claims.
pub const units_per_claim = 1 << 62

const block_size = 256

pub inline fn chance_at(log_odds: F64) -> F64 { 1.0 / (1.0 + (-log_odds).exp()) }

pub inline fn in_units(chance: F64) -> Int {
  (chance * F64(units_per_claim)).to_int() else panic("a chance isn't a number")
}

// The chances rise with the bias, so this halves the range of all finite F32s until two neighbors
// are left. That takes 32 passes at most, however far off the fitted bias was.
pub fn closest_bias(totals: [F32], claims: Size) -> F32 {
  target = i128(claims) * units_per_claim
  var low = F32.min_value().ordered_bits(), high = F32.max_value().ordered_bits()
  while high - low > 1 {
    middle = low + (high - low) / 2
    if expected_units(totals, F32.from_ordered_bits(middle)) < target {
      low = middle
    } else {
      high = middle
    }
  }

  (under, over) = (F32.from_ordered_bits(low), F32.from_ordered_bits(high))
  shortfall = target - expected_units(totals, under)
  excess = expected_units(totals, over) - target
  if shortfall < excess { under } else { over }
}

// The bias is added in single precision, as it is when a trip is priced. The chances are worked out
// a block at a time, since that loop is only vectorized when it's apart from the sum.
simd fn expected_units(totals: [F32], bias: F32) -> i128 {
  var sum: i128 = 0, chances = [0.0; block_size]
  for block in totals.chunks(block_size) {
    for at, total in block { chances[at] = chance_at(total + bias) }
    for at in 0..block.size { sum += in_units(chances[at]) }
  }

  sum
}
