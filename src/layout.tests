import ./features { max_slots }

fn plain_position(slots: SlotCount, private: [Feature], feature: Feature) -> Int {
  if private.find(feature) is some(rank) { slots + rank } else { slot_of(feature, slots) }
}

fn expect_plain_positions(layout: Layout, features: [Feature]) {
  for feature in features {
    expect layout.position(feature) == plain_position(layout.slots, layout.private, feature)
  }
}

test "it agrees with a search of the list" (
  slots: SlotCount,
  chosen: List<Feature>,
  others: List<Feature>,
) {
  private = Set.of(chosen).keys().filter(feature => feature != no_feature)
  expect_plain_positions(Layout.new(slots, private), chosen + others + [no_feature])
}

test "a table at its fullest finds every feature, even after the last shared slot" {
  features = List.filled_by(2048, i => u32(i + 1))
  expect_plain_positions(Layout.new(max_slots, copy features[..1024]), features)
}

test "the table grows when three features want the same two cells" {
  rivals = List
    .filled_by(5000, i => u32(i + 1))
    .filter(feature => first_cell(feature, 16) == 3 and second_cell(feature, 16) == 5)
  layout = Layout.new(8, copy rivals[..3])
  expect layout.cells.size > 16
  expect_plain_positions(layout, rivals)
}
