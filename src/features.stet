// A feature is a combination of one to four of a trip's conditions, such as "district 7 in a
// storm". It's packed into 31 bits, and a field that it leaves out is 0:
//
//     bits 11 to 30   bits 6 to 10   bits 3 to 5    bits 0 to 2
//     district        hour + 1       weather + 1    road + 1
//
// So sorting features as numbers sorts them by district, then hour, then weather, then road.
import ./trips { Conditions, Road, Weather }

pub type Feature = u32

// No trip has this feature, since it leaves out every field.
pub const no_feature: Feature = 0
pub const features_per_trip = 15

// The slots of the shared array are numbered in 31 bits.
pub const max_slots = 1 << 31

pub type SlotCount = Int where 1 <= it <= max_slots

const district_shift = 11
const hour_shift = 6
const weather_shift = 3

const district_bits: u32 = 0xf_ffff << district_shift
const hour_bits: u32 = 0x1f << hour_shift
const weather_bits: u32 = 0x7 << weather_shift
const road_bits: u32 = 0x7

// A feature's fields, with the values that they have in the table above.
data Fields { district: u32, hour: u32, weather: u32, road: u32 }

// A trip has a feature if it agrees with each field that the feature doesn't leave out. This is
// written without the shifts and masks above, so that a slip in one of those can't change it too.
pub spec fn has_feature(conditions: Conditions, feature: Feature) -> Bool {
  feature != no_feature
    and fits(feature / 2048, conditions.district)
    and fits(feature / 64 % 32, conditions.hour + 1)
    and fits(feature / 8 % 8, Int(conditions.weather) + 1)
    and fits(feature % 8, Int(conditions.road) + 1)
}

spec fn fits(field: Int, value: Int) -> Bool { field == 0 or field == value }

// Returns the feature that has all four fields. The trip's others are parts of it.
pub inline fn full_feature(conditions: Conditions) -> Feature {
  (conditions.district << district_shift)
    | ((u32(conditions.hour) + 1) << hour_shift)
    | (u32(Int(conditions.weather) + 1) << weather_shift)
    | u32(Int(conditions.road) + 1)
}

inline fn fields_of(feature: Feature) -> Fields {
  Fields {
    district: feature >> district_shift,
    hour: (feature & hour_bits) >> hour_shift,
    weather: (feature & weather_bits) >> weather_shift,
    road: feature & road_bits,
  }
}

// Undoes `full_feature`.
pub inline fn conditions_of(full: Feature) -> Conditions {
  Fields { district, hour, weather, road } = fields_of(full)
  Conditions {
    district,
    hour: u8(hour) - 1,
    weather: Weather.all[weather - 1],
    road: Road.all[road - 1],
  }
}

// Returns every combination of a full feature's fields, ending with the full feature itself.
pub inline fn combinations(full: Feature) -> [Feature; features_per_trip] {
  var features = [no_feature; features_per_trip]
  for k in 0..features_per_trip { features[k] = full & mask_of(k + 1) }
  features
}

// Each of the four low bits of `choice` keeps one field.
inline fn mask_of(choice: Int) -> u32 {
  (if choice & 8 != 0 { district_bits } else { 0 })
    | (if choice & 4 != 0 { hour_bits } else { 0 })
    | (if choice & 2 != 0 { weather_bits } else { 0 })
    | (if choice & 1 != 0 { road_bits } else { 0 })
}

// These are the multipliers and shifts of the "lowbias32" integer hash.
pub inline fn hash(feature: Feature) -> u32 {
  first = (feature ^ (feature >> 16)) *% 0x7feb_352d
  second = (first ^ (first >> 15)) *% 0x846c_a68b
  second ^ (second >> 16)
}

// Returns the slot of the shared array that a feature hashes to. Scaling the hash works for any
// number of slots, and needs no division.
pub inline fn slot_of(feature: Feature, slots: SlotCount) -> u32 {
  claim result < slots

  u32((u64(hash(feature)) * u64(slots)) >> 32)
}

pub fn describe(feature: Feature) -> Text {
  Fields { district, hour, weather, road } = fields_of(feature)
  var parts = List<Text>()
  if district != 0 { parts.push("district {district}") }
  if hour != 0 { parts.push("{Int(hour - 1).zero_pad(2)}h") }
  if weather != 0 { parts.push(Weather.all[weather - 1].name) }
  if road != 0 { parts.push(Road.all[road - 1].name) }
  parts.join(", ")
}

// Two trips have the same full feature only if all their conditions are the same.
pub proof fn packing_loses_nothing(a: Conditions, b: Conditions) {
  claim (full_feature(a) == full_feature(b)) == (a == b)
}

// Splitting a trip gives each feature that it has exactly once, and nothing else.
pub proof fn splitting_is_exact(conditions: Conditions, feature: Feature) {
  claim combinations(full_feature(conditions)).count_of(feature)
    == Int(has_feature(conditions, feature))
}
