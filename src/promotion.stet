// Decides which features get private slots.
import ./census { Counted, is_ahead, is_ranked }
import ./features { SlotCount, no_feature, slot_of }

// Goes down the ranking, and moves each feature that still shares its slot, until `room` have
// moved. The last feature of a slot never moves, since by its turn it has the slot to itself.
pub fn choose_private(census: [Counted], slots: SlotCount, room: Size) -> List<Counted> {
  proved require is_ranked(census)
  claim result.size <= room and is_ranked(result)

  // A feature is only left sharing if the table is full of features that are ahead of it.
  claim every left in census {
    if not result.has(left) and has_rival(left, census, result, slots) {
      result.size == room and every moved in result { is_ahead(moved, left) }
    }
  }

  // No private slot is wasted: each feature that moves would otherwise still be sharing.
  claim every moved in result {
    census.has(moved) and has_rival(moved, census, result, slots)
  }

  last = last_in_each_slot(census, slots)
  var chosen = List<Counted>()
  for rank, counted in census {
    invariant every moved in chosen {
      census[..rank].has(moved) and last[slot_of(moved.feature, slots)] != moved
    }

    // Whatever was passed over is the last in its slot, and so has that slot to itself.
    invariant every passed in census[..rank] {
      chosen.has(passed) or last[slot_of(passed.feature, slots)] == passed
    }

    if chosen.size == room { break }
    if last[slot_of(counted.feature, slots)] != counted { chosen.push(counted) }
  }

  chosen
}

// Says whether something else that hasn't moved hashes to the same slot.
spec fn has_rival(counted: Counted, census: [Counted], moved: [Counted], slots: SlotCount) -> Bool {
  any other in census {
    other != counted
      and not moved.has(other)
      and slot_of(other.feature, slots) == slot_of(counted.feature, slots)
  }
}

fn last_in_each_slot(census: [Counted], slots: SlotCount) -> List<Counted> {
  proved require is_ranked(census)
  claim result.size == slots
  claim every counted in census {
    is_last_for(result[slot_of(counted.feature, slots)], counted, census, slots)
  }

  var last = List.filled(slots, Counted { feature: no_feature, uses: 0 })
  for counted in census { last[slot_of(counted.feature, slots)] = counted }

  last
}

spec fn is_last_for(last: Counted, counted: Counted, census: [Counted], slots: SlotCount) -> Bool {
  census.has(last)
    and slot_of(last.feature, slots) == slot_of(counted.feature, slots)
    and (last == counted or is_ahead(counted, last))
}
