// Counts the collisions that a layout leaves among the features of the training trips.
import ./census { Counted }
import ./layout { Layout }

// A feature that shares its slot with `others` other features.
pub data Sharer { counted: Counted, slot: u32, others: Int }

// A slot with n features has n - 1 collisions. A use is one trip having one feature.
pub data Collisions {
  count: Int = 0,
  crowded_slots: Int = 0,
  sharing_features: Int = 0,
  sharing_uses: Int = 0,
  most_frequent: List<Sharer> = [],
}

// Counts the features that use the weight at a position.
pub spec fn users(census: [Counted], layout: Layout, position: Int) -> Int {
  census.count(it => layout.position(it.feature) == position)
}

pub spec fn collides(counted: Counted, census: [Counted], layout: Layout) -> Bool {
  users(census, layout, layout.position(counted.feature)) > 1
}

// Says what each number in `found` has to be.
pub spec fn are_collisions_of(
  found: Collisions,
  census: [Counted],
  layout: Layout,
  listed: Int,
) -> Bool {
  positions = range_list(0, layout.weight_count())
  sharers = census.filter(it => collides(it, census, layout))
  found.count == positions.sum(at => max(users(census, layout, at) - 1, 0))
    and found.crowded_slots == positions.count(at => users(census, layout, at) > 1)
    and found.sharing_features == sharers.size
    and found.sharing_uses == sharers.sum(it => Int(it.uses))
    and found.most_frequent.size == min(listed, sharers.size)
    and every rank, row in found.most_frequent {
      row.counted == sharers[rank]
        and row.slot == layout.position(row.counted.feature)
        and row.others == users(census, layout, row.slot) - 1
    }
}

// The census has to be ranked. `most_frequent` gets up to `listed` of the features that collide.
pub fn Collisions.of(census: [Counted], layout: Layout, listed: Size) -> Collisions {
  claim are_collisions_of(result, census, layout, listed)

  var loads = List.filled(layout.weight_count(), u32(0)), found = Collisions {}
  for done, counted in census {
    invariant loads.size == layout.weight_count()
    invariant every at, load in loads { load == users(census[..done], layout, at) }
    invariant found.count == loads.sum(load => max(load - 1, 0))
    invariant found.crowded_slots == loads.count(load => load > 1)

    edit load = loads[layout.position(counted.feature)]
    load += 1
    found.count += Int(load > 1)
    found.crowded_slots += Int(load == 2)
  }

  spec positions = range_list(0, layout.weight_count())
  prove found.count == positions.sum(at => max(users(census, layout, at) - 1, 0))
  prove found.crowded_slots == positions.count(at => users(census, layout, at) > 1)

  for done, counted in census {
    spec sharers = census[..done].filter(it => collides(it, census, layout))

    invariant found.sharing_features == sharers.size
    invariant found.sharing_uses == sharers.sum(it => Int(it.uses))
    invariant found.most_frequent.size == min(listed, sharers.size)
    invariant every rank, row in found.most_frequent {
      row.counted == sharers[rank]
        and row.slot == layout.position(row.counted.feature)
        and row.others == users(census, layout, row.slot) - 1
    }

    slot = layout.position(counted.feature)
    prove loads[slot] >= 1
    if loads[slot] == 1 { continue }
    found.sharing_features += 1
    found.sharing_uses += counted.uses
    if found.most_frequent.size < listed {
      found.most_frequent.push(Sharer { counted, slot, others: loads[slot] - 1 })
    }
  }

  found
}
