// One run of the experiment: learn from the first trips, and test on the rest.
import parallel
import ./census { Counted, is_ranked, max_trips, rank_features }
import ./features { SlotCount }
import ./layout { Layout }
import ./model { Model, average_log_odds }
import ./promotion { choose_private }
import ./score { Score }
import ./trips { Trip }
import ./world { World }

pub data Settings { slots: SlotCount, private_slots: Size, epochs: Size }

// All that's learned from the training trips. `hashed` has only the shared slots, and `refined` has
// the private ones too.
pub data Learned { average_log_odds: F64, census: List<Counted>, hashed: Model, refined: Model }

pub data Tally { trips: Int, claims: Int }
pub data Errors { average: Score, hashed: Score, refined: Score, truth: Score }
pub data Study { training: Tally, held_back: Tally, learned: Learned, errors: Errors }

// The world is only used to score the true odds, for comparison.
pub fn Study.run(world: World, trips: [Trip], training_count: Size, settings: Settings) -> Study {
  require training_count < trips.size, training_count <= max_trips

  training = trips[..training_count]
  held_back = trips[training_count..]
  learned = learn(training, settings)
  errors = Errors {
    average: Score.of(held_back, _ => learned.average_log_odds),
    hashed: Score.of(held_back, conditions => learned.hashed.log_odds(conditions)),
    refined: Score.of(held_back, conditions => learned.refined.log_odds(conditions)),
    truth: Score.of(held_back, conditions => world.log_odds(conditions)),
  }

  Study { training: tally(training), held_back: tally(held_back), learned, errors }
}

// Whichever trips are held back, and however many, exactly the same things are learned.
pub proof fn held_back_trips_teach_nothing(
  world: World,
  these: [Trip],
  those: [Trip],
  training_count: Size,
  settings: Settings,
) {
  require training_count < these.size, training_count < those.size, training_count <= max_trips
  require these[..training_count] == those[..training_count]
  claim if Study.run(world, these, training_count, settings) returns one {
    if Study.run(world, those, training_count, settings) returns other {
      identical(one.learned, other.learned)
    }
  }
}

// Both models start from nothing and get the same training, so only their layouts differ.
fn learn(training: [Trip], settings: Settings) -> Learned {
  claim is_ranked(result.census)
  claim result.refined.layout.slots == settings.slots
  claim result.refined.layout.private
    == choose_private(result.census, settings.slots, settings.private_slots).map(it => it.feature)

  Settings { slots, private_slots, epochs } = settings
  census = rank_features(training)
  private = choose_private(census, slots, private_slots).map(counted => counted.feature)
  (hashed, refined) = parallel.both_complete(
    () => Model.fit(Layout.new(slots, []), training, epochs),
    () => Model.fit(Layout.new(slots, private), training, epochs),
  )
  Learned { average_log_odds: average_log_odds(training), census, hashed, refined }
}

fn tally(trips: [Trip]) -> Tally {
  Tally { trips: trips.size, claims: trips.count(trip => trip.had_claim) }
}
