// Turns a model into the bytes that are saved, and back. After the signature, a file is all
// little-endian 32-bit words, so its size depends only on the numbers of slots:
//
//     1 word          the number of shared slots, s
//     1 word          the number of private slots in use, p
//     1 word          the bias
//     p words         the features that have those private slots, in order
//     s + p words     the weights, the shared ones first
//     1 word          the CRC-32 of all the bytes before it
//
// The weights only mean something with the same packing and hash of features, so a change to either
// needs a new signature.
part proofs/model_file

import crc { crc32, crc32_of, crc32_shows_change }
import ./features { Feature, SlotCount, max_slots, no_feature }
import ./layout { Layout }
import ./model { Model, same_parts_same_chance }
import ./trips { Conditions }

pub const signature = "risktbl1"
const slots_at = 8
const private_count_at = 12
const bias_at = 16
const features_at = 20

pub table Damage | message: Str {
  not_a_model    | "it isn't a model that risktable saved"
  wrong_size     | "the model is damaged: it isn't the size that it should be"
  wrong_checksum | "the model is damaged: its checksum is wrong"
}

pub fn encode(model: Model) -> List<u8> {
  claim result.size == 24 + 4 * model.layout.slots + 8 * model.layout.private.size
  claim is_whole(result) and describes(result, model)

  var saved = copy signature.bytes
  saved.put_le32(u32(model.layout.slots))
  saved.put_le32(u32(model.layout.private.size))
  saved.put_le32(model.bias.bits())
  put_words(edit saved, model.layout.private)
  put_words(edit saved, model.weights.map(weight => weight.bits()))
  saved.put_le32(crc32(0, saved))
  saved
}

pub fn decode(saved: [u8]) -> Model {
  claim if succeeds {
    is_whole(saved) and describes(saved, result) and is_usable(result)
  }

  claim every model: Model {
    if is_whole(saved) and describes(saved, model) and is_usable(model) { succeeds }
  }

  if not saved.starts_with(signature) { fail Damage.not_a_model }
  if saved.size < features_at { fail Damage.wrong_size }
  shared_count = Int(saved.load_le32(slots_at))
  private_count = Int(saved.load_le32(private_count_at))
  weights_at = features_at + 4 * private_count
  checksum_at = weights_at + 4 * (shared_count + private_count)
  if saved.size != checksum_at + 4 { fail Damage.wrong_size }
  if saved.load_le32(checksum_at) != crc32(0, saved[..checksum_at]) { fail Damage.wrong_checksum }

  // Anyone can work out a checksum, so a file with the right one may still not be a model.
  slots = SlotCount.of(shared_count) else fail Damage.not_a_model
  bias = F32.from_bits(saved.load_le32(bias_at))
  private = words(saved, features_at, private_count)
  weights = words(saved, weights_at, slots + private_count).map(word => F32.from_bits(word))
  if not can_be_private(private) { fail Damage.not_a_model }
  if not (bias.is_finite() and weights.all(it => it.is_finite())) { fail Damage.not_a_model }
  Model.of(Layout.new(slots, private), bias, weights)
}

// The exact table would grow without end if a feature were listed three times.
fn can_be_private(features: [Feature]) -> Bool {
  claim result
    == (features.size <= max_slots
      and not features.has(no_feature)
      and features.all_distinct(it => it))

  features.size <= max_slots
    and not features.has(no_feature)
    and Set.of(features).size == features.size
}

fn put_words(edit saved: List<u8>, added: [u32]) {
  claim saved.size == (old saved).size + 4 * added.size and saved.starts_with(old saved)
  claim every i, word in added { saved.le32((old saved).size + 4 * i) == word }

  for word in added { saved.put_le32(word) }
}

fn words(saved: [u8], at: Size, count: Size) -> List<u32> {
  List.filled_by(count, i => saved.load_le32(at + 4 * i))
}

// The file has the size that it says it has, and the right checksum.
spec fn is_whole(saved: [u8]) -> Bool {
  saved.size >= 24
    and saved.starts_with(signature)
    and saved.size == 24 + 4 * saved.load_le32(8) + 8 * saved.load_le32(12)
    and saved.load_le32(saved.size - 4) == crc32_of(0, saved[..saved.size - 4])
}

spec fn describes(saved: [u8], model: Model) -> Bool {
  private = model.layout.private
  saved.le32(8) == model.layout.slots
    and saved.le32(12) == private.size
    and saved.le32(16) == model.bias.bits()
    and (every i, feature in private { saved.le32(20 + 4 * i) == feature })
    and every i, weight in model.weights {
      saved.le32(20 + 4 * private.size + 4 * i) == weight.bits()
    }
}

pub spec fn is_usable(model: Model) -> Bool {
  model.layout.private.size <= max_slots
    and model.layout.private.all_distinct(feature => feature)
    and model.bias.is_finite()
    and every weight in model.weights { weight.is_finite() }
}

// A saved model opens, and gives every trip exactly the chance that it gave before.
pub proof fn saving_changes_no_chance(model: Model, conditions: Conditions) {
  require is_usable(model)
  claim not (decode(encode(model)) fails Damage)
  claim if decode(encode(model)) returns loaded {
    identical(loaded.chance(conditions), model.chance(conditions))
  }

  if decode(encode(model)) returns loaded { same_parts_same_chance(model, loaded, conditions) }
}

pub proof fn a_changed_byte_is_refused(model: Model, at: Size, byte: u8, damaged: [u8]) {
  require at < encode(model).size,
    byte != encode(model)[at],
    damaged == encode(model).with_item_at(at, byte)
  claim decode(damaged) fails Damage

  checksum_shows_change(encode(model), at, byte)
}

pub proof fn a_changed_size_is_refused(model: Model, damaged: [u8]) {
  require damaged.size != encode(model).size
  require encode(model).starts_with(damaged) or damaged.starts_with(encode(model))
  claim decode(damaged) fails Damage
}
