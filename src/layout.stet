// Says which weight each feature uses. A model's weights are one array: first the shared slots,
// and then one private slot for each feature in the exact table.
//
// The exact table is a cuckoo hash table. A feature can only be in one of two cells, so a lookup
// reads both and takes no branch. About half of all lookups hit, which a branch can't predict.
import ./features { Feature, SlotCount, hash, no_feature, slot_of }

data Cell { feature: Feature, position: u32 }

// Position 0 is where no_feature hashes to, so even a lookup that matches an empty cell is right.
const empty = Cell { feature: no_feature, position: 0 }

// With at most a quarter of the cells in use, a chain of evictions this long is surely a cycle.
const cells_per_feature = 4
const max_evictions = 100

pub type Layout {
  pub readonly slots: SlotCount,
  pub readonly private: List<Feature>,
  cells: List<Cell>,
} where cells.size > 0
  claim not @private.has(no_feature)
  claim every cell in @cells { is_sound(cell, @slots, @private) }
  claim every feature in @private { holds(@cells, feature) }

spec fn is_sound(cell: Cell, slots: Int, private: [Feature]) -> Bool {
  cell == empty
    or (slots <= cell.position < slots + private.size
      and private[cell.position - slots] == cell.feature)
}

spec fn holds(cells: [Cell], feature: Feature) -> Bool {
  cells.size > 0
    and (cells[first_cell(feature, cells.size)].feature == feature
      or cells[second_cell(feature, cells.size)].feature == feature)
}

// Gives private slots to the features in `private`, in that order.
pub fn Layout.new(slots: SlotCount, take private: List<Feature>) -> Layout {
  require not private.has(no_feature)
  claim result.slots == slots and result.private == old private

  var size = 1
  while size < cells_per_feature * private.size { size *= 2 }
  loop {
    if fill_cells(slots, private, size) is some(cells) { return Layout { slots, private, cells } }

    // Doubling ends, since no two features have the same first cell in a table of 2^32.
    size *= 2
  }
}

pub fn Layout.weight_count(self) -> Int { @slots + @private.size }

// Returns the position of the one weight that a feature uses.
pub inline fn Layout.position(self, feature: Feature) -> u32 {
  claim if @private.has(feature) {
    @slots <= result < @slots + @private.size and @private[result - @slots] == feature
  } else {
    result == slot_of(feature, @slots)
  }

  first = @cells[first_cell(feature, @cells.size)]
  second = @cells[second_cell(feature, @cells.size)]
  shared = slot_of(feature, @slots)
  otherwise = if second.feature == feature { second.position } else { shared }
  if first.feature == feature { first.position } else { otherwise }
}

// Starts to load the cells that `position` reads.
pub inline fn Layout.prefetch(self, feature: Feature) {
  @cells.prefetch(first_cell(feature, @cells.size))
  @cells.prefetch(second_cell(feature, @cells.size))
}

// Nothing else can disturb a private weight, not even a feature that training never saw.
pub proof fn private_weights_are_private(layout: Layout, owner: Feature, other: Feature) {
  require layout.private.has(owner), other != owner
  claim layout.position(other) != layout.position(owner)
}

// Returns none if the features can't all be placed in a table of this size.
fn fill_cells(slots: SlotCount, private: [Feature], size: Size) -> List<Cell>? {
  require size > 0, not private.has(no_feature)
  claim if result is some(cells) {
    cells.size == size
      and (every cell in cells { is_sound(cell, slots, private) })
      and (every feature in private { holds(cells, feature) })
  }

  var cells = List.filled(size, empty)
  for rank, feature in private {
    invariant every placed in private[..rank] { holds(cells, placed) }

    var homeless = Cell { feature, position: u32(slots + rank) }
    var at = first_cell(feature, size), evictions = 0
    while homeless.feature != no_feature {
      invariant cells.size == size and is_sound(homeless, slots, private)
      invariant at == first_cell(homeless.feature, size)
        or at == second_cell(homeless.feature, size)
      invariant every cell in cells { is_sound(cell, slots, private) }
      invariant every placed in private[..rank + 1] {
        placed == homeless.feature or holds(cells, placed)
      }

      if evictions == max_evictions { return none }
      homeless = replace(edit cells[at], homeless)
      first = first_cell(homeless.feature, size)
      at = if at == first { second_cell(homeless.feature, size) } else { first }
      evictions += 1
    }
  }

  cells
}

// The size is a power of two. The shared slot comes from the hash's high bits, and this from its
// low ones, so features that collide there don't also collide here.
inline fn first_cell(feature: Feature, size: Int) -> Int {
  require size > 0
  claim 0 <= result < size

  Int(hash(feature)) & (size - 1)
}

inline fn second_cell(feature: Feature, size: Int) -> Int {
  require size > 0
  claim 0 <= result < size

  Int((u64(hash(feature)) *% 0x9e37_79b9_7f4a_7c15) >> 32) & (size - 1)
}
