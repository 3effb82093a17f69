import ./census { rank_features }
import ./features { slot_of }
import ./promotion { choose_private }
import ./world { World }

type Few = Int where 0 <= it <= 60

test "it agrees with comparing every pair of features" (
  seed: u64,
  extra_slots: Few,
  moved: Few,
  listed: Few,
) {
  slots = 1 + extra_slots
  census = rank_features(World { seed, districts: 2 }.make_trips(4))
  private = census.first_items(moved).map(it => it.feature)
  staying = census[private.size..]
  homes = staying.map(it => slot_of(it.feature, slots))
  var sharers = List<Sharer>()
  for i, counted in staying {
    others = homes.count(home => home == homes[i]) - 1
    if others > 0 { sharers.push(Sharer { counted, slot: homes[i], others }) }
  }

  expect Collisions.of(census, Layout.new(slots, private), listed) == Collisions {
    count: staying.size - Set.of(homes).size,
    crowded_slots: Set.of(sharers.map(it => it.slot)).size,
    sharing_features: sharers.size,
    sharing_uses: sharers.sum(it => Int(it.counted.uses)),
    most_frequent: sharers.first_items(listed),
  }
}

test "each private slot ends one collision, until none is left" (
  seed: u64,
  extra_slots: Few,
  room: Few,
) {
  slots = 1 + extra_slots
  census = rank_features(World { seed, districts: 2 }.make_trips(4))
  private = choose_private(census, slots, room).map(it => it.feature)
  before = Collisions.of(census, Layout.new(slots, []), 0).count
  expect private.size == min(room, before)
  expect Collisions.of(census, Layout.new(slots, private), 0).count == before - private.size
}
