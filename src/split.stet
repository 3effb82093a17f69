// Notices when the training and held-back trips have very different shares of a file's claims.
import ./report { percent }
import ./study { Tally }

pub fn is_lopsided(training: Tally, held_back: Tally) -> Bool {
  require 0 <= training.claims <= training.trips, 0 <= held_back.claims <= held_back.trips
  claim result == (is_far_off(training, held_back) or is_far_off(held_back, training))

  // Parts with the same claim rate never get a warning.
  claim if training.claims * held_back.trips == held_back.claims * training.trips { not result }

  // A model that saw no claims always does, once its trips were due more than 30.
  claim if training.claims == 0
      and held_back.claims * training.trips > 30 * (training.trips + held_back.trips) {
    result
  }

  // What one part has too many, the other has too few, and the smaller part has the smaller share.
  // Both of these are multiplied by the number of trips, so that nothing is rounded.
  gap = i128(training.claims) * held_back.trips - i128(held_back.claims) * training.trips
  share = (i128(training.claims) + held_back.claims) * min(training.trips, held_back.trips)
  4 * gap.abs() > share and gap.abs() > 30 * (i128(training.trips) + held_back.trips)
}

// A part's share is the file's claims times its fraction of the file's trips. Its claims are far
// off if they differ from that by more than a quarter of it, and by more than 30.
spec fn is_far_off(part: Tally, other: Tally) -> Bool {
  trips = part.trips + other.trips
  share_times_trips = (part.claims + other.claims) * part.trips
  off = (part.claims * trips - share_times_trips).abs()
  4 * off > share_times_trips and off > 30 * trips
}

pub fn describe(training: Tally, held_back: Tally) -> Text {
  "the claim rate is {rate(training)} in the training trips, but {rate(held_back)} in those held back"
}

// The counts tell apart rates that are too small for two places.
fn rate(part: Tally) -> Text {
  "{percent(part.claims, part.trips)} ({part.claims.with_commas()} of {part.trips.with_commas()})"
}
