// One run of the experiment: learn from the first trips, and test on the rest.
import ./features { SlotCount }
import ./layout { Layout }
import ./model { Model, average_log_odds }
import ./score { Score }
import ./trips { Trip }
import ./world { World }

pub data Settings { slots: SlotCount, epochs: Size }

// All that's learned from the training trips.
pub data Learned { average_log_odds: F64, hashed: Model }

pub data Tally { trips: Int, claims: Int }
pub data Errors { average: Score, hashed: Score, truth: Score }
pub data Study { training: Tally, held_back: Tally, learned: Learned, errors: Errors }

// The world is only used to score the true odds, for comparison.
pub fn Study.run(world: World, trips: [Trip], training_count: Size, settings: Settings) -> Study {
  require training_count < trips.size

  training = trips[..training_count]
  held_back = trips[training_count..]
  learned = learn(training, settings)
  errors = Errors {
    average: Score.of(held_back, _ => learned.average_log_odds),
    hashed: Score.of(held_back, conditions => learned.hashed.log_odds(conditions)),
    truth: Score.of(held_back, conditions => world.log_odds(conditions)),
  }

  Study { training: tally(training), held_back: tally(held_back), learned, errors }
}

// Whichever trips are held back, and however many, exactly the same things are learned.
pub proof fn held_back_trips_teach_nothing(
  world: World,
  these: [Trip],
  those: [Trip],
  training_count: Size,
  settings: Settings,
) {
  require training_count < these.size, training_count < those.size
  require these[..training_count] == those[..training_count]
  claim identical(
    Study.run(world, these, training_count, settings).learned,
    Study.run(world, those, training_count, settings).learned,
  )
}

fn learn(training: [Trip], settings: Settings) -> Learned {
  Learned {
    average_log_odds: average_log_odds(training),
    hashed: Model.fit(Layout.new(settings.slots, []), training, settings.epochs),
  }
}

fn tally(trips: [Trip]) -> Tally {
  Tally { trips: trips.size, claims: trips.count(trip => trip.had_claim) }
}
