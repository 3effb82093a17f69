import ./features { Feature, SlotCount, slot_of }
import ./world { World }

// The plain version keeps its weights by name, in double precision, and has no exact table.
data Plain { slots: SlotCount, private: List<Feature>, bias: F64, weights: Map<Text, F64> }

fn Plain.names(self, conditions: Conditions) -> List<Text> {
  combinations(full_feature(conditions)).map(feature => {
    if @private.has(feature) { "private {feature}" } else { "slot {slot_of(feature, @slots)}" }
  })
}

fn Plain.log_odds(self, conditions: Conditions) -> F64 {
  @bias + @names(conditions).sum(name => @weights.get(name) else 0.0)
}

fn Plain.fit(slots: SlotCount, private: [Feature], trips: [Trip], epochs: Size) -> Plain {
  share = F64(trips.count(trip => trip.had_claim) + 1) / F64(trips.size + 2)
  var plain = Plain { slots, private, bias: (share / (1.0 - share)).ln(), weights: Map() }
  steps = epochs * trips.size
  for step in 0..steps {
    trip = trips[step % trips.size]
    odds = plain.log_odds(trip.conditions).exp()
    miss = (if trip.had_claim { 1.0 } else { 0.0 }) - odds / (1.0 + odds)
    change = first_rate * (1.0 - F64(step) / F64(steps)) * miss
    plain.bias += change
    for name in plain.names(trip.conditions) { plain.weights.get_or_insert(name, 0.0) += change }
  }

  plain
}

pub type FewSlots = Int where 1 <= it <= 40
pub type FewEpochs = Int where 1 <= it <= 3

test "it predicts what the plain version does" (
  trips: List<Trip>,
  unseen: Conditions,
  slots: FewSlots,
  epochs: FewEpochs,
  favorite: Conditions,
) {
  private = copy combinations(full_feature(favorite))[..9]
  training = trips + [Trip { conditions: favorite, had_claim: true }]
  model = Model.fit(Layout.new(slots, private), training, epochs)
  plain = Plain.fit(slots, private, training, epochs)
  for conditions in training.map(trip => trip.conditions) + [unseen] {
    expect (model.log_odds(conditions) - plain.log_odds(conditions)).abs() < 1e-4
  }
}

test "it learns the claim rates of two kinds of trip" {
  calm = Conditions { district: 1, hour: 10, weather: :clear, road: :street }
  wild = Conditions { ..calm, weather: :storm }
  trips = List.filled_by(2000, i => {
    if i % 2 == 0 {
      Trip { conditions: calm, had_claim: i % 20 == 0 }
    } else {
      Trip { conditions: wild, had_claim: i % 4 == 1 }
    }
  })

  model = Model.fit(Layout.new(1024, []), trips, 3)
  expect (model.log_odds(calm).exp() - 1.0 / 9.0).abs() < 0.005
  expect (model.log_odds(wild).exp() - 1.0).abs() < 0.02
}

test "one slot stays finite when no trip has a claim, or all do" {
  had_claim = each(false, true)
  trips = World { seed: 1, districts: 9 }.make_trips(500).map(trip => Trip { ..trip, had_claim })
  log_odds = Model.fit(Layout.new(1, []), trips, 2).log_odds(trips[0].conditions)
  expect 5.0 < (if had_claim { log_odds } else { -log_odds }) < 10.0
}
