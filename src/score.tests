const conditions = Conditions { district: 1, hour: 0, weather: :clear, road: :street }
const claimed = Trip { conditions, had_claim: true }
const safe = Trip { conditions, had_claim: false }

test "a chance of one in five, against one claim and one safe trip" {
  score = Score.of([claimed, safe], _ => F64(0.25).ln())
  expect (score.log_loss - -(F64(0.2).ln() + F64(0.8).ln()) / 2.0).abs() < 1e-12
  expect (score.brier - (0.64 + 0.04) / 2.0).abs() < 1e-12
}

test "certainty costs nothing when it's right, and a finite amount when it's wrong" {
  expect Score.of([claimed], _ => 1000.0) == Score { log_loss: 0.0, brier: 0.0 }
  expect Score.of([safe], _ => 1000.0) == Score { log_loss: 1000.0, brier: 1.0 }
  expect Score.of([claimed], _ => -1000.0) == Score { log_loss: 1000.0, brier: 1.0 }
}
