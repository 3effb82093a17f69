// risktable [OPTIONS]
//
// Reads or makes up trips, fits a claims model to some of them, and reports its error on the rest
// and the collisions that remain. It can save that model, and later use it to price new trips.
import cli
import csv
import io
import system { unquoted_line }
import ./census { max_trips }
import ./features { SlotCount, max_slots }
import ./model { Model }
import ./model_file
import ./refusal { Refused, refusal }
import ./report
import ./saving
import ./split
import ./study { Settings, Study }
import ./trip_file
import ./trips { Trip, max_district }
import ./world { World }

type TripCount = Int where 1 <= it <= max_trips
type EpochCount = Int where 1 <= it <= 4_294_967_295
type PrivateCount = Int where 0 <= it <= max_slots
type RowCount = Int where 0 <= it <= max_slots
type DistrictCount = Int where 1 <= it <= max_district

// The options are all optional, since one that's given can be refused even at its default.
const default_trips = 1_000_000
const default_test_trips = 250_000
const default_districts = 1000
const default_slots = 2048
const default_private_slots = 512
const default_epochs = 2
const default_top = 5
const default_seed = 1

// Fits a claims model over hashed combinations of the features of trips, made up or from a file.
data Options {
  from: cli.File?,    // read the trips from this CSV file
  trips: TripCount?,  // how many trips to make up and train on, 1000000 by default
  // how many trips to hold back for testing, by default 250000 more, or a file's last fifth
  test_trips: TripCount?,
  districts: DistrictCount?,     // how many districts to make up, 1000 by default
  slots: SlotCount?,             // how many weights the shared array has, 2048 by default
  private_slots: PrivateCount?,  // how many features the exact table has room for, 512 by default
  epochs: EpochCount?,           // how many times to go over the training trips, 2 by default
  balance: Bool,                 // make the training trips' chances add up to their claims
  top: RowCount?,                // how many features to show in each list, 5 by default
  seed: u64?,                    // chooses the made-up trips, 1 by default
  save: cli.File?,               // also write the model with private slots to this file
  predict: cli.File?,            // fit nothing, and print this CSV file's trips with their chances
  model: cli.File?,              // the saved model for --predict to use
}
  where from is none or trips is none, "--from can't be used with --trips",
    from is none or districts is none, "--from can't be used with --districts",
    from is none or seed is none, "--from can't be used with --seed",
    predict is none or model is not none, "--predict needs --model",
    model is none or predict is not none, "--model needs --predict",
    predict is none or from is none, "--predict can't be used with --from",
    predict is none or trips is none, "--predict can't be used with --trips",
    predict is none or test_trips is none, "--predict can't be used with --test-trips",
    predict is none or districts is none, "--predict can't be used with --districts",
    predict is none or slots is none, "--predict can't be used with --slots",
    predict is none or private_slots is none, "--predict can't be used with --private-slots",
    predict is none or epochs is none, "--predict can't be used with --epochs",
    predict is none or not balance, "--predict can't be used with --balance",
    predict is none or top is none, "--predict can't be used with --top",
    predict is none or seed is none, "--predict can't be used with --seed",
    predict is none or save is none, "--predict can't be used with --save"

Options is cli.Cli

fn main() -> u8 {
  claim before fit(used) { last cli.read<Options>(_, _, _, _, _) returned used }

  // Nothing is printed until all the work has succeeded.
  claim before io.write_stdout(printed) {
    (last fit returned shown and printed == shown)
      or (last predict returned priced and printed == priced)
  }

  // No file is written but by `saving.save`, whose own claims say how.
  claim never uses files except [files.read, saving.save]

  options = cli.read<Options>("risktable", reject_repeats: true) catch e { return cli.report(e) }
  text = {
    if (options.predict, options.model) is (some(trips), some(model)) {
      predict(trips.path(), model.path())
    } else {
      fit(options)
    }
  } catch e {
    message = match e {
      Refused(it) => it.message
      io.Error(it) => it.unquoted()
    }

    return io.report(1, "risktable: {unquoted_line(message)}")
  }

  io.write_stdout(text) catch e {
    lost: Literal = if options.predict is none { "report" } else { "output" }
    return io.report(1, "risktable: the {lost} was lost: {e}")
  }

  0
}

// Saves the model if that was asked for, and returns the report.
fn fit(options: Options) -> Text {
  // The trips, the study and the report each get the options that were given.
  claim before Study.run(studied, all_trips, training_count, used) {
    used.slots == (options.slots else default_slots)
      and used.private_slots == (options.private_slots else default_private_slots)
      and used.epochs == (options.epochs else default_epochs)
      and used.balance == options.balance
      and if options.from is some(file) {
        studied is none
          and last load_trips(file.path()) returned all_trips
          and training_count == all_trips.size - (options.test_trips else (all_trips.size + 4) / 5)
      } else {
        studied is some(city)
          and city.seed == (options.seed else default_seed)
          and city.districts == (options.districts else default_districts)
          and training_count == (options.trips else default_trips)
          and last World.make_trips(
            city,
            training_count + (options.test_trips else default_test_trips),
          ) returned all_trips
      }
  }

  claim before report.render(shown, top) {
    (last Study.run returned found and identical(found, shown))
      and top == (options.top else default_top)
  }

  // The model with private slots is saved where it was asked for, or there's no report.
  claim if succeeds and options.save is not none { saving.save returned _ }
  claim before saving.save(path, saved) {
    options.save is some(file)
      and path == file.path()
      and last Study.run returned found
      and identical(saved, found.learned.refined)
  }

  // Nothing is fitted, and so nothing is saved, until that path has passed its checks.
  claim before Study.run(_, _, _, _) {
    if options.save is some(file) { saving.was_checked(file.path(), options.from?.path()) }
  }

  if options.save is some(model) { saving.check(model.path(), options.from?.path()) }

  settings = Settings {
    slots: options.slots else default_slots,
    private_slots: options.private_slots else default_private_slots,
    epochs: options.epochs else default_epochs,
    balance: options.balance,
  }

  found = if options.from is some(file) {
    study_file(file.path(), options.test_trips, settings)
  } else {
    study_made_up(options, settings)
  }

  if options.save is some(file) { saving.save(file.path(), found.learned.refined) }

  report.render(found, options.top else default_top)
}

fn study_made_up(options: Options, settings: Settings) -> Study {
  world = World {
    seed: options.seed else default_seed,
    districts: u32(options.districts else default_districts),
  }

  training_count = options.trips else default_trips
  trips = world.make_trips(training_count + (options.test_trips else default_test_trips))
  Study.run(world, trips, training_count, settings)
}

fn study_file(path: Path, test_trips: TripCount?, settings: Settings) -> Study {
  // There's one warning if the split is lopsided, and otherwise none.
  claim if succeeds {
    split.warn.calls.size == Int(split.is_lopsided(result.training, result.held_back))
  }

  trips = load_trips(path)
  training_count = split.count_training(path, trips.size, test_trips)
  found = Study.run(none, trips, training_count, settings)
  split.warn_if_lopsided(path, found.training, found.held_back)
  found
}

fn load_trips(path: Path) -> List<Trip> {
  claim if succeeds {
    any io.read(from, _) returned contents {
      from == path
        and trip_file.are_trips_of(result, csv.table_of(csv.without_bom(contents, true), ','))
    }
  }

  contents = io.read(path)
  trip_file.read_trips(contents) catch fault { fail refusal(path, fault.message()) }
}

// Returns all the output, since none may be printed if a later row is refused.
fn predict(trips_path: Path, model_path: Path) -> Text {
  model = load_model(model_path)
  contents = io.read(trips_path)
  trip_file.with_chances(contents, conditions => model.chance(conditions)) catch fault {
    fail refusal(trips_path, fault.message())
  }
}

fn load_model(path: Path) -> Model {
  saved = io.read(path)
  model_file.decode(saved) catch damage { fail refusal(path, damage.message) }
}
