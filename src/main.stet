// risktable [OPTIONS]
//
// Makes up trips, fits a claims model to some of them, and reports its error on the rest and
// the collisions that remain.
import cli
import io
import ./census { max_trips }
import ./features { SlotCount, max_slots }
import ./report
import ./study { Settings, Study }
import ./trips { max_district }
import ./world { World }

type TripCount = Int where 1 <= it <= max_trips
type EpochCount = Int where 1 <= it <= 4_294_967_295
type PrivateCount = Int where 0 <= it <= max_slots
type RowCount = Int where 0 <= it <= max_slots
type DistrictCount = Int where 1 <= it <= max_district

// Fits a claims model over hashed combinations of the features of made-up trips.
data Options {
  trips: TripCount = 1_000_000,       // how many trips to train on
  test_trips: TripCount = 250_000,    // how many more to hold back for testing
  districts: DistrictCount = 1000,    // how many districts there are
  slots: SlotCount = 2048,            // how many weights the shared array has
  private_slots: PrivateCount = 512,  // how many features the exact table has room for
  epochs: EpochCount = 2,             // how many times to go over the training trips
  top: RowCount = 5,                  // how many features to show in each list
  seed: u64 = 1,                      // chooses the made-up trips
}

Options is cli.Cli

fn main() -> u8 {
  // The trips, the study and the report each get the options that were given.
  claim before Study.run(studied, all_trips, training_count, used) {
    any cli.read<Options>(_, _, _, _, _) returned given {
      studied is some(city)
        and city.seed == given.seed
        and city.districts == given.districts
        and last World.make_trips(city, given.trips + given.test_trips) returned all_trips
        and training_count == given.trips
        and used.slots == given.slots
        and used.private_slots == given.private_slots
        and used.epochs == given.epochs
    }
  }

  claim before report.render(shown, top) {
    (last Study.run returned found and identical(found, shown))
      and any cli.read<Options>(_, _, _, _, _) returned given { top == given.top }
  }

  options = cli.read<Options>("risktable") catch e { return cli.report(e) }
  world = World { seed: options.seed, districts: u32(options.districts) }
  trips = world.make_trips(options.trips + options.test_trips)
  settings = Settings {
    slots: options.slots,
    private_slots: options.private_slots,
    epochs: options.epochs,
  }

  text = report.render(Study.run(world, trips, options.trips, settings), options.top)
  io.write_stdout(text) catch e { return io.report(1, "risktable: the report was lost: {e}") }
  0
}
