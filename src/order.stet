// The order in which training takes its trips. A model leans toward the trips that it saw last, so
// that order has to mix them well, and can't be left to whoever wrote the file.
part proofs/order

import sorted/numbers
import ./features { conditions_of, full_feature }
import ./trips { Trip }

// Each key is far from the last one taken, so it's fetched this many turns early.
const lead = 32

// Ranks the n trips, and takes numbers 0, s, 2s and so on, modulo n, where s is the stride.
pub spec fn training_order(trips: [Trip]) -> [Trip] {
  by_rank = ranked(trips)
  ranks_taken(trips.size, stride(trips.size)).map(rank => by_rank[rank])
}

spec fn ranked(trips: [Trip]) -> [Trip] { trips.sorted_by(trip => sort_key(trip)) }

spec fn ranks_taken(count: Int, step: Int) -> [Int] {
  range_list(0, count).map(turn => turn * step % count)
}

// Only the keys take extra memory, at 4 bytes a trip.
pub fn put_in_training_order(edit trips: [Trip]) {
  claim trips == training_order(old trips)

  // No trip is lost, repeated or changed.
  claim is_permutation(trips, old trips)

  proof takes_each_trip_once(trips)
  proof sorting_keys_ranks_trips(trips)
  spec by_rank = ranked(trips)
  var keys = trips.map(trip => sort_key(trip))
  numbers.sort_u32s(edit keys)
  step = stride(keys.size)
  var rank = 0
  for turn in 0..keys.size {
    invariant trips.size == keys.size and (keys.is_empty() or rank == turn * step % keys.size)
    invariant every done in 0..turn { trips[done] == by_rank[done * step % keys.size] }

    prove keys[rank] == sort_key(by_rank[rank])
    keys.prefetch((rank + lead * step) % keys.size)
    trips[turn] = from_sort_key(keys[rank])
    rank = (rank + step) % keys.size
  }
}

// Steps of the golden ratio spread any run of turns evenly over the ranks.
fn stride(count: Size) -> Int {
  claim 1_000_000 * result > 618_034 * count and result.gcd(count) == 1
  claim every lower in 1..result {
    1_000_000 * lower <= 618_034 * count or lower.gcd(count) != 1
  }

  var step = Int(i128(count) * 618_034 / 1_000_000) + 1
  while step.gcd(count) != 1 {
    invariant step <= count + 1
    decreases count + 1 - step

    step += 1
  }

  step
}

inline fn sort_key(trip: Trip) -> u32 {
  claim from_sort_key(result) == trip

  full_feature(trip.conditions) * 2 + u32(Int(trip.had_claim))
}

inline fn from_sort_key(key: u32) -> Trip {
  Trip { conditions: conditions_of(key / 2), had_claim: key % 2 == 1 }
}

// The keys rank trips by district, hour, weather and road, and then by claim.
pub proof fn keys_rank_by_each_field(a: Trip, b: Trip) {
  claim (sort_key(a) < sort_key(b)) == (fields(a) < fields(b))
}

spec fn fields(trip: Trip) -> (Int, Int, Int, Int, Int) {
  it = trip.conditions
  (it.district, it.hour, Int(it.weather), Int(it.road), Int(trip.had_claim))
}

// Only which trips there are decides the order, and not how they came.
pub proof fn any_order_gives_the_same(these: [Trip], those: [Trip]) {
  require is_permutation(these, those)
  claim training_order(these) == training_order(those)

  (a, b) = (these.map(trip => sort_key(trip)), those.map(trip => sort_key(trip)))
  permutation_map(these, those, trip => sort_key(trip))
  permutation_sorted(numbers.sorted_copy(a), numbers.sorted_copy(b), (x, y) => x < y)
  sorting_keys_ranks_trips(these)
  sorting_keys_ranks_trips(those)
  prove every rank in 0..these.size { ranked(these)[rank] == ranked(those)[rank] }
}
