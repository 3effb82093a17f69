// risktable [OPTIONS]
//
// Makes up trips, and says how many of them had a claim.
import cli
import ./trips { max_district }
import ./world { World }

// A feature's frequency is kept in 32 bits.
type TripCount = Int where 1 <= it <= 4_294_967_295
type DistrictCount = Int where 1 <= it <= max_district

// Fits a claims model over hashed combinations of the features of made-up trips.
data Options {
  trips: TripCount = 1_000_000,     // how many trips to train on
  districts: DistrictCount = 1000,  // how many districts there are
  seed: u64 = 1,                    // chooses the made-up trips
}

Options is cli.Cli

fn main() -> u8 {
  options = cli.read<Options>("risktable") catch e { return cli.report(e) }
  made = World { seed: options.seed, districts: u32(options.districts) }.make_trips(options.trips)
  Console.print("{made.size} trips, {made.count(trip => trip.had_claim)} with a claim")
  0
}
