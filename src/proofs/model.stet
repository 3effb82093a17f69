// The lemma behind the claims of model.stet and its parts.
part of model

proof fn total_is_plain(
  layout: Layout,
  weights: [F32],
  bias: F32,
  conditions: Conditions,
  positions: Positions,
) {
  require weights.size == layout.weight_count()
  require every k in 0..features_per_trip {
    positions[k] == layout.position(combinations(full_feature(conditions))[k])
  }

  claim identical(
    total(weights, positions) + bias,
    plain_log_odds(layout, weights, bias, conditions),
  )
}
