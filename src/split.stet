// Splits a file's trips between training and testing, and warns if the two parts have very
// different shares of its claims.
import system { unquoted_line }
import ./census { max_trips }
import ./refusal { refusal }
import ./report { percent }
import ./tally { Tally }

// Returns how many trips come before the held-back ones, which are the last `test_trips`, or else
// the last fifth.
pub fn count_training(path: Path, trips: Size, test_trips: Size?) -> Size {
  held_back: Int = test_trips else trips.ceil_div(5)
  training = trips - held_back
  if training < 1 {
    has = trips.with_noun("trip", "trips")
    fail refusal(path, "it has {has}, so holding back {held_back} leaves none for training")
  }

  if training > max_trips { fail refusal(path, "it has over {max_trips} training trips") }
  training
}

pub fn warn_if_lopsided(path: Path, training: Tally, held_back: Tally) {
  if is_lopsided(training, held_back) { warn(path, training, held_back) }
}

pub fn is_lopsided(training: Tally, held_back: Tally) -> Bool {
  require 0 <= training.claims <= training.trips, 0 <= held_back.claims <= held_back.trips
  claim result == (is_far_off(training, held_back) or is_far_off(held_back, training))

  // Parts with the same claim rate never get a warning.
  claim if training.claims * held_back.trips == held_back.claims * training.trips { not result }

  // A model that saw no claims always does, once its trips were due more than 30.
  claim if training.claims == 0
      and held_back.claims * training.trips > 30 * (training.trips + held_back.trips) {
    result
  }

  // What one part has too many, the other has too few, and the smaller part has the smaller share.
  // Both of these are multiplied by the number of trips, so that nothing is rounded.
  gap = i128(training.claims) * held_back.trips - i128(held_back.claims) * training.trips
  share = (i128(training.claims) + held_back.claims) * min(training.trips, held_back.trips)
  4 * gap.abs() > share and gap.abs() > 30 * (i128(training.trips) + held_back.trips)
}

// A part's share is the file's claims times its fraction of the file's trips. Its claims are far
// off if they differ from that by more than a quarter of it, and by more than 30.
spec fn is_far_off(part: Tally, other: Tally) -> Bool {
  trips = part.trips + other.trips
  share_times_trips = (part.claims + other.claims) * part.trips
  off = (part.claims * trips - share_times_trips).abs()
  4 * off > share_times_trips and off > 30 * trips
}

fn warn(path: Path, training: Tally, held_back: Tally) {
  message = "{path.display()}: the claim rate is {rate(training)} in the training trips, "
    + "but {rate(held_back)} in those held back"
  Log.line("risktable: warning: {unquoted_line(message)}")
}

// The counts tell apart rates that are too small for two places.
fn rate(part: Tally) -> Text {
  "{percent(part.claims, part.trips)} ({part.claims.with_commas()} of {part.trips.with_commas()})"
}
