test "with no weights, the bias is the nearest F32 to the claims' log odds" {
  count = 200_000
  claims = each(1, 10_000, 160_000, count - 1)
  log_odds = (F64(claims) / F64(count - claims)).ln()
  expect closest_bias(List.filled(count, F32(0)), claims) == F32(log_odds)
}

test "it finds the bias between two trips whose chances are far apart" {
  expect (closest_bias([F32(-3), F32(17)], 1) + 7.0).abs() < 1e-6
}
