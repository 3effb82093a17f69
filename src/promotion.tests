import ./census { rank_features }
import ./world { World }

// The plain version looks afresh for the most frequent colliding feature, for each private slot.
fn plain_choice(census: [Counted], slots: SlotCount, room: Size) -> List<Counted> {
  var staying = census.reversed(), chosen = List<Counted>()
  while chosen.size < room {
    homes = staying.map(it => slot_of(it.feature, slots))
    colliding = staying.filter(it => homes.count(home => home == slot_of(it.feature, slots)) > 1)
    best = colliding.min_by(it => (-Int(it.uses), it.feature)) else break
    chosen.push(best)
    staying.retain(it => it != best)
  }

  chosen
}

type Few = Int where 0 <= it <= 60

test "it agrees with the plain version" (seed: u64, extra_slots: Few, room: Few) {
  census = rank_features(World { seed, districts: 2 }.make_trips(4))
  expect choose_private(census, 1 + extra_slots, room)
    == plain_choice(census, 1 + extra_slots, room)
}

test "a frequent feature that's alone, or is left alone, gives way to a rare one that collides" {
  in_slot = List.filled_by(
    3,
    slot => List.filled_by(40, i => u32(i + 1)).filter(it => slot_of(it, 3) == slot),
  )
  census = [
    Counted { feature: in_slot[0][0], uses: 90 },
    Counted { feature: in_slot[1][0], uses: 80 },
    Counted { feature: in_slot[1][1], uses: 70 },
    Counted { feature: in_slot[2][0], uses: 1 },
    Counted { feature: in_slot[2][1], uses: 1 },
  ]
  expect choose_private(census, 3, 0) == []
  expect choose_private(census, 3, 1) == [census[1]]
  expect choose_private(census, 3, 2) == [census[1], census[3]]
  expect choose_private(census, 3, 99) == [census[1], census[3]]
}

expect choose_private([], 1, 5) == []
