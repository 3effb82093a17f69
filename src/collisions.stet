// Counts the collisions that a layout leaves among the features of the training trips.
import ./census { Counted }
import ./layout { Layout }

// A feature that shares its slot with `others` other features.
pub data Sharer { counted: Counted, slot: u32, others: Int }

// A slot with n features has n - 1 collisions. A use is one trip having one feature.
pub data Collisions {
  count: Int = 0,
  crowded_slots: Int = 0,
  sharing_features: Int = 0,
  sharing_uses: Int = 0,
  most_frequent: List<Sharer> = [],
}

// The census has to be ranked. `most_frequent` gets up to `listed` of the features that collide.
pub fn Collisions.of(census: [Counted], layout: Layout, listed: Size) -> Collisions {
  var loads = List.filled(layout.weight_count(), u32(0)), found = Collisions {}
  for counted in census {
    edit load = loads[layout.position(counted.feature)]
    load += 1
    found.count += Int(load > 1)
    found.crowded_slots += Int(load == 2)
  }

  for counted in census {
    slot = layout.position(counted.feature)
    if loads[slot] == 1 { continue }
    found.sharing_features += 1
    found.sharing_uses += counted.uses
    if found.most_frequent.size < listed {
      found.most_frequent.push(Sharer { counted, slot, others: loads[slot] - 1 })
    }
  }

  found
}
