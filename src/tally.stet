// Counts some trips and their claims.
import ./trips { Trip }

pub data Tally { trips: Int, claims: Int }

pub fn Tally.of(trips: [Trip]) -> Tally {
  Tally { trips: trips.size, claims: trips.count(trip => trip.had_claim) }
}

// Counting one more trip of each kind keeps this finite when no trip had a claim, or all did.
pub fn Tally.average_log_odds(self) -> F64 { (F64(@claims + 1) / F64(@trips - @claims + 1)).ln() }
