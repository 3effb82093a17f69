// The command line: its options, their ranges and defaults, and which of them can go together.
import cli
import ./census { max_trips }
import ./features { SlotCount, max_slots }
import ./trips { max_district }

type TripCount = Int where 1 <= it <= max_trips
type EpochCount = Int where 1 <= it <= 4_294_967_295
type PrivateCount = Int where 0 <= it <= max_slots
type RowCount = Int where 0 <= it <= max_slots
type DistrictCount = Int where 1 <= it <= max_district

// The options are all optional, since one that's given can be refused even at its default.
pub const default_trips = 1_000_000
pub const default_test_trips = 250_000
pub const default_districts = 1000
pub const default_slots = 2048
pub const default_private_slots = 512
pub const default_epochs = 2
pub const default_top = 5
pub const default_seed = 1

// Fits a claims model over hashed combinations of the features of trips, made up or from a file.
pub data Options {
  from: cli.File?,    // read the trips from this CSV file
  trips: TripCount?,  // how many trips to make up and train on, 1000000 by default
  // how many trips to hold back for testing, by default 250000 more, or a file's last fifth
  test_trips: TripCount?,
  districts: DistrictCount?,     // how many districts to make up, 1000 by default
  slots: SlotCount?,             // how many weights the shared array has, 2048 by default
  private_slots: PrivateCount?,  // how many features the exact table has room for, 512 by default
  epochs: EpochCount?,           // how many times to go over the training trips, 2 by default
  balance: Bool,                 // make the training trips' chances add up to their claims
  top: RowCount?,                // how many features to show in each list, 5 by default
  seed: u64?,                    // chooses the made-up trips, 1 by default
  save: cli.File?,               // also write the model with private slots to this file
  predict: cli.File?,            // fit nothing, and print this CSV file's trips with their chances
  model: cli.File?,              // the saved model for --predict to use
}
  where from is none or trips is none, "--from can't be used with --trips",
    from is none or districts is none, "--from can't be used with --districts",
    from is none or seed is none, "--from can't be used with --seed",
    predict is none or model is not none, "--predict needs --model",
    model is none or predict is not none, "--model needs --predict",
    predict is none or from is none, "--predict can't be used with --from",
    predict is none or trips is none, "--predict can't be used with --trips",
    predict is none or test_trips is none, "--predict can't be used with --test-trips",
    predict is none or districts is none, "--predict can't be used with --districts",
    predict is none or slots is none, "--predict can't be used with --slots",
    predict is none or private_slots is none, "--predict can't be used with --private-slots",
    predict is none or epochs is none, "--predict can't be used with --epochs",
    predict is none or not balance, "--predict can't be used with --balance",
    predict is none or top is none, "--predict can't be used with --top",
    predict is none or seed is none, "--predict can't be used with --seed",
    predict is none or save is none, "--predict can't be used with --save"

Options is cli.Cli
