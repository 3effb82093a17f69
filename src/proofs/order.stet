// The lemmas behind the claims of order.stet.
part of order

proof fn sorting_keys_ranks_trips(trips: [Trip]) {
  require trips.size <= 1 << 48
  claim numbers.sorted_copy(trips.map(trip => sort_key(trip)))
    == ranked(trips).map(trip => sort_key(trip))

  (a, b) = (
    numbers.sorted_copy(trips.map(trip => sort_key(trip))),
    ranked(trips).map(trip => sort_key(trip)),
  )
  permutation_sorted(a, b, (x, y) => x < y)
}

proof fn takes_each_trip_once(trips: [Trip]) {
  require trips.size <= 1 << 48
  claim is_permutation(training_order(trips), trips)

  takes_each_rank_once(trips.size, stride(trips.size))
  reorders(ranked(trips), ranks_taken(trips.size, stride(trips.size)))
  prove is_permutation(training_order(trips), ranked(trips))
  permutation_transitive(training_order(trips), ranked(trips), trips)
}

proof fn reorders(trips: [Trip], places: [Int]) {
  require is_permutation(places, range_list(0, trips.size))
  require every place in places { 0 <= place < trips.size }
  claim is_permutation(places.map(place => trips[place]), trips)

  prove range_list(0, trips.size).map(place => trips[place]) == trips
}

proof fn takes_each_rank_once(count: Int, step: Int) {
  require 0 <= count <= 1 << 48, 0 <= step < 1 << 63, share_no_factor(step, count)
  claim is_permutation(ranks_taken(count, step), range_list(0, count))

  taken = ranks_taken(count, step)
  prove every later in 0..count {
    every earlier in 0..later { taken[earlier] != taken[later] }
  } by {
    turns_differ(earlier, later, step, count)
  }

  pigeonhole_in_range(taken, rank => rank, 0, count)
  prove every rank in 0..count { taken.count_of(rank) == 1 }
  prove every rank in 0..count { range_list(0, count).count_of(rank) == 1 }
}

spec fn share_no_factor(a: Int, b: Int) -> Bool {
  every factor: Int {
    if factor > 1 { a % factor != 0 or b % factor != 0 }
  }
}

proof fn turns_differ(earlier: Int, later: Int, step: Int, count: Int) {
  require 0 <= earlier < later < count, step >= 0, share_no_factor(step, count)
  claim earlier * step % count != later * step % count

  if earlier * step % count == later * step % count {
    euclid(
      step,
      count,
      later - earlier,
      count,
      later * step / count - earlier * step / count,
      later - earlier,
    )
  }
}

// If n divides both a * k and b * k, and a and b share no factor, then n divides k.
proof fn euclid(a: Int, b: Int, k: Int, n: Int, p: Int, q: Int) {
  require a >= 0, b >= 0, n > 0, share_no_factor(a, b), a * k == p * n, b * k == q * n
  decreases b
  claim k % n == 0

  if b > 0 {
    prove every factor: Int {
      if factor > 1 and b % factor == 0 { a % b % factor == a % factor }
    }

    euclid(b, a % b, k, n, q, p - a / b * q)
  } else {
    prove a == 1 by {
      prove a % 2 != 0
      prove a % a == 0
    }
  }
}
