import codec
import ./features { combinations, full_feature }
import ./trips { Conditions, Trip }

type FewSlots = Int where 1 <= it <= 40

test "a model reads back with the same odds for any trip" (
  trips: List<Trip>,
  favorite: Trip,
  unseen: Conditions,
  slots: FewSlots,
  private_count: u8,
) {
  private = copy combinations(full_feature(favorite.conditions))[..private_count % 16]
  model = Model.fit(Layout.new(slots, private), trips + [favorite], 2)
  saved = encode(model)
  expect saved.size == 24 + 4 * slots + 8 * private.size

  loaded = decode(saved)
  expect loaded == model
  for conditions in trips.map(trip => trip.conditions) + [favorite.conditions, unseen] {
    expect loaded.log_odds(conditions).bits() == model.log_odds(conditions).bits()
  }
}

fn sample() -> Model { Model.of(Layout.new(2, [8]), -3.0, [0.5, -0.25, 1.0]) }

// These bytes were worked out separately. If they change, the models that people have saved won't
// open.
test "the format stays the same" {
  expect codec.hex(encode(sample()))
    == "7269736b74626c310200000001000000000040c0080000000000003f000080be0000803f0be83761"
}

test "a model is refused if any one byte has any other value" {
  saved = encode(sample())
  for at in 0..saved.size {
    for flips in 1..256 {
      var damaged = copy saved
      damaged[at] ^= u8(flips)
      expect decode(damaged) fails _
    }
  }
}

test "a model is refused if it's cut short or lengthened" {
  saved = encode(sample())
  for size in 0..saved.size { expect decode(saved[..size]) fails _ }
  for size in 1..=saved.size { expect decode(saved + saved[..size]) fails :wrong_size }
  expect decode(saved + [0, 0, 0, 0]) fails :wrong_size
}

fn with_checksum(body: [u32]) -> List<u8> {
  var saved = copy signature.bytes
  put_words(edit saved, body)
  saved + crc32(0, saved).le_bytes()
}

test "the right checksum doesn't make a file a model" {
  (nan, infinity) = (u32(0x7fc0_0000), u32(0x7f80_0000))
  expect decode(with_checksum([1, 1, 0, 8, 0, 0])).layout.private == [8]
  expect decode(with_checksum([0, 0, 0])) fails :not_a_model
  expect decode(with_checksum([1, 1, 0, no_feature, 0, 0])) fails :not_a_model
  expect decode(with_checksum([1, 3, 0, 8, 8, 8, 0, 0, 0, 0])) fails :not_a_model
  expect decode(with_checksum([1, 0, nan, 0])) fails :not_a_model
  expect decode(with_checksum([1, 0, 0, infinity])) fails :not_a_model
  expect decode(with_checksum([0xffff_ffff, 0xffff_ffff, 0])) fails :wrong_size
}
