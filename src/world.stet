// Makes up trips. None of these numbers comes from real claims. They're chosen so that a few
// districts get most of the trips, and so that much of the risk lies in combinations.
import random
import ./trips { Conditions, District, Hour, Road, Trip, Weather }

// Each block of trips has its own random stream, so the blocks can be made on any number of cores.
const block_size = 1 << 14

// An item's share of a list is its share of the trips. Lunch and dinner are the busy hours.
const hour_draws: List<Hour> =
  repeated_hours([2, 1, 1, 1, 1, 1, 2, 3, 4, 5, 6, 10, 12, 9, 6, 5, 5, 6, 9, 12, 11, 8, 5, 3])

const weather_draws: [Weather; 8] = [
  :clear,
  :clear,
  :clear,
  :clear,
  :drizzle,
  :drizzle,
  :storm,
  :fog,
]

const road_draws: [Road; 8] = [
  :street,
  :street,
  :street,
  :avenue,
  :avenue,
  :highway,
  :cobbles,
  :dirt,
]

fn repeated_hours(shares: [Size]) -> List<Hour> {
  var hours = List<Hour>()
  for hour, share in shares { hours.grow_by(share, u8(hour)) }
  hours
}

// The seed decides both the trips and how dangerous each district is.
pub data World { seed: u64, districts: District }

// A trip depends only on the world and its place in the list.
pub fn World.make_trips(self, count: Size) -> List<Trip> {
  claim result.size == count and every at, trip in result { trip == @trip_at(at) }

  blank = Conditions { district: 1, hour: 0, weather: :clear, road: :street }
  var made = List.filled(count, Trip { conditions: blank, had_claim: false })
  made.parallel_chunks(block_size, (start, edit block) => {
    invariant every at in 0..min(start, count) { made[at] == @trip_at(at) }

    @fill_block(start / block_size, edit block)
  })

  made
}

// The number of trips that are held back can't change the training trips, which come first.
pub proof fn more_trips_only_add_to_the_end(world: World, fewer: Size, more: Size) {
  require fewer <= more
  claim world.make_trips(more)[..fewer] == world.make_trips(fewer)
}

fn World.fill_block(self, number: Size, edit block: [Trip]) {
  claim every at, trip in block { trip == @draw_trip(@stream_after(number, at)).0 }

  var rng = random.stream(@seed, number)
  for done in 0..block.size {
    invariant identical(rng, @stream_after(number, done))
    invariant every at in 0..done { block[at] == @draw_trip(@stream_after(number, at)).0 }

    (block[done], rng) = @draw_trip(rng)
  }
}

// Returns the stream too, and doesn't edit it, so that claims can call this.
inline fn World.draw_trip(self, take rng: random.Rng) -> (Trip, random.Rng) {
  conditions = @draw_conditions(edit rng)
  had_claim = rng.chance(1.0 / (1.0 + (-@log_odds(conditions)).exp()))
  (Trip { conditions, had_claim }, rng)
}

spec fn World.trip_at(self, at: Size) -> Trip {
  @draw_trip(@stream_after(at / block_size, at % block_size)).0
}

// The state of a block's stream once that many trips have been drawn from it.
spec fn World.stream_after(self, number: Size, trips: Int) -> random.Rng {
  if trips <= 0 {
    random.stream(@seed, number)
  } else {
    @draw_trip(@stream_after(number, trips - 1)).1
  }
}

inline fn World.draw_conditions(self, edit rng: random.Rng) -> Conditions {
  // District n gets about 1/n of the trips that district 1 does. The clamp is only for rounding.
  district = (rng.float() * F64(@districts + 1).ln()).exp().to_int_clamped(1, @districts)
  Conditions {
    district: u32(district),
    hour: hour_draws[rng.below(hour_draws.size)],
    weather: weather_draws[rng.below(weather_draws.size)],
    road: road_draws[rng.below(road_draws.size)],
  }
}

// Returns the true log odds of a claim, which a model can only estimate.
pub fn World.log_odds(self, conditions: Conditions) -> F64 {
  Conditions { district, hour, weather, road } = conditions
  -3.9
    + weather_risk(weather)
    + road_risk(road)
    + hour_risk(hour)
    + surface_risk(weather, road)
    + 0.7 * @quirk(district, 0)
    + 0.6 * @quirk(district, 1 + Int(weather))
    + 0.6 * @quirk(district, 8 + Int(road))
    + 0.4 * @quirk(district, 16 + Int(hour))
}

table weather_risk(weather: Weather) -> F64 {
  :clear   => 0.0
  :drizzle => 0.3
  :storm   => 0.8
  :fog     => 0.5
}

table road_risk(road: Road) -> F64 {
  :street  => 0.0
  :avenue  => 0.2
  :highway => 0.5
  :cobbles => 0.1
  :dirt    => 0.3
}

table hour_risk(hour: Hour) -> F64 {
  0..=4   => 0.6
  17..=19 => 0.3
  else    => 0.0
}

table surface_risk(weather: Weather, road: Road) -> F64 {
  :drizzle or :storm | :cobbles or :dirt => 0.7
  :fog               | :highway          => 0.9
  _                  | _                 => 0.0
}

// Returns a number from -1 to 1 that's fixed for one aspect of one district, such as how badly it
// floods in a storm.
inline fn World.quirk(self, district: District, aspect: Size) -> F64 {
  key = (u64(district) << 8) | u64(aspect)
  F64(scramble(scramble(@seed) ^ key) >> 11) / F64(1 << 52) - 1.0
}

// This is the last step of SplitMix64.
inline fn scramble(n: u64) -> u64 {
  first = (n ^ (n >> 30)) *% 0xbf58_476d_1ce4_e5b9
  second = (first ^ (first >> 27)) *% 0x94d0_49bb_1331_11eb
  second ^ (second >> 31)
}
