// The job of a run without `--predict`: studies the trips that the options ask for.
import csv
import io
import ./options {
  Options, default_districts, default_epochs, default_private_slots, default_seed, default_slots,
  default_test_trips, default_trips,
}
import ./refusal { refusal }
import ./saving
import ./split
import ./study { Settings, Study }
import ./trip_file
import ./trips { Trip }
import ./world { World }

// Saves nothing without `--save`.
pub fn fit_and_save(options: Options) -> Study {
  claim if succeeds {
    last fit(options) returned found and identical(result, found)
  }

  // Nothing is fitted until the path to save to has passed its checks.
  claim before Study.run(_, _, _, _) {
    if options.save is some(file) { saving.was_checked(file.path(), options.from?.path()) }
  }

  // The model with private slots is then saved there, or the run fails.
  claim if succeeds and options.save is not none { saving.save returned _ }
  claim before saving.save(path, saved) {
    options.save is some(file)
      and path == file.path()
      and last fit(options) returned found
      and identical(saved, found.learned.with_private)
  }

  file = options.save else return fit(options)
  saving.check(file.path(), options.from?.path())
  found = fit(options)
  saving.save(file.path(), found.learned.with_private)
  found
}

fn fit(options: Options) -> Study {
  claim if succeeds { last Study.run returned found and identical(result, found) }
  claim before Study.run(city, all_trips, training_count, used) {
    asks_for_settings(options, used) and asks_for_trips(options, city, all_trips, training_count)
  }

  settings = Settings {
    slots: options.slots else default_slots,
    private_slots: options.private_slots else default_private_slots,
    epochs: options.epochs else default_epochs,
    balance: options.balance,
  }

  if options.from is some(file) {
    study_file(file.path(), options.test_trips, settings)
  } else {
    study_made_up(options, settings)
  }
}

fn study_made_up(options: Options, settings: Settings) -> Study {
  world = World {
    seed: options.seed else default_seed,
    districts: u32(options.districts else default_districts),
  }

  training_count = options.trips else default_trips
  trips = world.make_trips(training_count + (options.test_trips else default_test_trips))
  Study.run(world, trips, training_count, settings)
}

fn study_file(path: Path, test_trips: Size?, settings: Settings) -> Study {
  // There's one warning if the split is lopsided, and otherwise none.
  claim if succeeds {
    split.warn.calls.size == Int(split.is_lopsided(result.training, result.held_back))
  }

  trips = load_trips(path)
  training_count = split.count_training(path, trips.size, test_trips)
  found = Study.run(none, trips, training_count, settings)
  split.warn_if_lopsided(path, found.training, found.held_back)
  found
}

fn load_trips(path: Path) -> List<Trip> {
  claim if succeeds {
    any io.read(from, _) returned contents {
      from == path
        and trip_file.are_trips_of(result, csv.table_of(csv.without_bom(contents, true), ','))
    }
  }

  contents = io.read(path)
  trip_file.read_trips(contents) catch fault { fail refusal(path, fault.message()) }
}

spec fn asks_for_settings(options: Options, settings: Settings) -> Bool {
  settings.slots == (options.slots else default_slots)
    and settings.private_slots == (options.private_slots else default_private_slots)
    and settings.epochs == (options.epochs else default_epochs)
    and settings.balance == options.balance
}

spec fn asks_for_trips(
  options: Options,
  studied: World?,
  all_trips: List<Trip>,
  training_count: Int,
) -> Bool {
  if options.from is some(file) {
    studied is none
      and last load_trips(file.path()) returned all_trips
      and training_count == all_trips.size - (options.test_trips else (all_trips.size + 4) / 5)
  } else {
    studied is some(city)
      and city.seed == (options.seed else default_seed)
      and city.districts == (options.districts else default_districts)
      and training_count == (options.trips else default_trips)
      and last World.make_trips(
        city,
        training_count + (options.test_trips else default_test_trips),
      ) returned all_trips
  }
}
