// Measures how wrong a set of predictions is. Both measures are means, and lower is better.
import ./trips { Conditions, Trip }

pub data Score { log_loss: F64, brier: F64 }

pub fn Score.of(trips: [Trip], log_odds: fn(Conditions) -> F64) -> Score {
  require trips.size > 0

  var log_loss = 0.0, brier = 0.0
  for trip in trips {
    predicted = log_odds(trip.conditions)

    // These are the log odds against what happened. Working from them, and not from a chance that
    // may have rounded to 0 or 1, keeps a confident mistake's loss finite.
    against = if trip.had_claim { -predicted } else { predicted }
    log_loss += max(against, 0.0) + (-against.abs()).exp().log1p()
    miss = 1.0 / (1.0 + (-against).exp())
    brier += miss * miss
  }

  Score { log_loss: log_loss / F64(trips.size), brier: brier / F64(trips.size) }
}
