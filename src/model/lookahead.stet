// Trips come to training well mixed, so in large tables nearly every lookup would wait for memory.
// Each trip's weights are therefore found and fetched a few trips early. That changes no result.
part of model

// A trip's weights are fetched this many trips early, and its cells of the exact table twice as
// early.
const lead = 8

// Holds the positions of the next `lead` trips' weights, in a ring.
type Lookahead { ring: [Positions; lead] }

inline fn Lookahead.new(layout: Layout, trips: [Trip]) -> Lookahead {
  var ring = [[u32(0); features_per_trip]; lead]
  for at in 0..min(lead, trips.size) { ring[at] = positions_of(layout, trips[at].conditions) }
  Lookahead { ring }
}

inline fn Lookahead.positions(self, at: Size) -> Positions { @ring[at % lead] }

// Gives the place of the trip at `at` to the one that's `lead` later.
inline fn Lookahead.move_past(edit self, at: Size, layout: Layout, trips: [Trip], weights: [F32]) {
  if trips.get(at + 2 * lead) is some(later) { prefetch_cells(layout, later.conditions) }
  if trips.get(at + lead) is some(next) {
    @ring[at % lead] = positions_of(layout, next.conditions)
    prefetch_weights(weights, @ring[at % lead])
  }
}

spec fn Lookahead.is_ready_for(self, at: Int, layout: Layout, trips: [Trip]) -> Bool {
  0 <= at and every next in at..min(at + lead, trips.size) {
    @ring[next % lead] == positions_of(layout, trips[next].conditions)
  }
}

// A table that's smaller than these limits stays in the cache, and prefetching only slows it down.
inline fn prefetch_cells(layout: Layout, conditions: Conditions) {
  if layout.private.size < 100_000 { return }
  for feature in combinations(full_feature(conditions)) { layout.prefetch(feature) }
}

inline fn prefetch_weights(weights: [F32], positions: Positions) {
  if weights.size < 250_000 { return }
  for position in positions { weights.prefetch(position) }
}
