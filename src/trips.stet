// A courier's trip, and the circumstances that the model may use to judge it.

// A district has 20 bits in a feature, and 0 there stands for any district.
pub const max_district = (1 << 20) - 1

pub type District = u32 where 1 <= it <= max_district
pub type Hour = u8 where it < 24
pub type Weather = clear | drizzle | storm | fog
pub type Road = street | avenue | highway | cobbles | dirt

pub data Conditions { district: District, hour: Hour, weather: Weather, road: Road }
pub data Trip { conditions: Conditions, had_claim: Bool }
