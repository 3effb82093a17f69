// Turns a model into the bytes that are saved, and back. After the signature, a file is all
// little-endian 32-bit words, so its size depends only on the numbers of slots:
//
//     1 word          the number of shared slots, s
//     1 word          the number of private slots in use, p
//     1 word          the bias
//     p words         the features that have those private slots, in order
//     s + p words     the weights, the shared ones first
//     1 word          the CRC-32 of all the bytes before it
//
// The weights only mean something with the same packing and hash of features, so a change to either
// needs a new signature.
import crc { crc32 }
import ./features { Feature, SlotCount, max_slots, no_feature }
import ./layout { Layout }
import ./model { Model }

const signature = "risktbl1"
const slots_at = 8
const private_count_at = 12
const bias_at = 16
const features_at = 20

pub table Damage | message: Str {
  not_a_model    | "it isn't a model that risktable saved"
  wrong_size     | "the model is damaged: it isn't the size that it should be"
  wrong_checksum | "the model is damaged: its checksum is wrong"
}

pub fn encode(model: Model) -> List<u8> {
  var saved = copy signature.bytes
  saved.put_le32(u32(model.layout.slots))
  saved.put_le32(u32(model.layout.private.size))
  saved.put_le32(model.bias.bits())
  put_words(edit saved, model.layout.private)
  put_words(edit saved, model.weights.map(weight => weight.bits()))
  saved.put_le32(crc32(0, saved))
  saved
}

pub fn decode(saved: [u8]) -> Model {
  if not saved.starts_with(signature) { fail Damage.not_a_model }
  if saved.size < features_at { fail Damage.wrong_size }
  shared_count = Int(saved.load_le32(slots_at))
  private_count = Int(saved.load_le32(private_count_at))
  weights_at = features_at + 4 * private_count
  checksum_at = weights_at + 4 * (shared_count + private_count)
  if saved.size != checksum_at + 4 { fail Damage.wrong_size }
  if saved.load_le32(checksum_at) != crc32(0, saved[..checksum_at]) { fail Damage.wrong_checksum }

  // Anyone can work out a checksum, so a file with the right one may still not be a model.
  slots = SlotCount.of(shared_count) else fail Damage.not_a_model
  bias = F32.from_bits(saved.load_le32(bias_at))
  private = words(saved, features_at, private_count)
  weights = words(saved, weights_at, slots + private_count).map(word => F32.from_bits(word))
  if not can_be_private(private) { fail Damage.not_a_model }
  if not (bias.is_finite() and weights.all(it => it.is_finite())) { fail Damage.not_a_model }
  Model.of(Layout.new(slots, private), bias, weights)
}

// The exact table would grow without end if a feature were listed three times.
fn can_be_private(features: [Feature]) -> Bool {
  features.size <= max_slots
    and not features.has(no_feature)
    and Set.of(features).size == features.size
}

fn put_words(edit saved: List<u8>, added: [u32]) {
  for word in added { saved.put_le32(word) }
}

fn words(saved: [u8], at: Size, count: Size) -> List<u32> {
  List.filled_by(count, i => saved.load_le32(at + 4 * i))
}
