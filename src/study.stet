// One run of the experiment: learn from the first trips, and test on the rest.
import parallel
import ./balance { balanced }
import ./census { Counted, is_census_of, is_ranked, max_trips, rank_features, true_uses }
import ./features { Feature, SlotCount, slot_of }
import ./layout { Layout }
import ./model { Model }
import ./model_file
import ./order { any_order_gives_the_same, put_in_training_order, training_order }
import ./promotion { choose_private }
import ./report
import ./score { Score }
import ./tally { Tally }
import ./trips { Trip }
import ./world { World }

pub data Settings { slots: SlotCount, private_slots: Size, epochs: Size, balance: Bool = false }

// All that's learned from the training trips. The report's "before" is `shared_only`, and its
// "after" is `with_private`.
pub data Learned {
  average_log_odds: F64,
  census: List<Counted>,
  shared_only: Model,
  with_private: Model,
}

pub data Errors { average: Score, shared_only: Score, with_private: Score, truth: Score? }
pub data Study { training: Tally, held_back: Tally, learned: Learned, errors: Errors }

// The world is only used to score the true odds, for comparison. Real trips have none.
pub fn Study.run(
  world: World?,
  take trips: List<Trip>,
  training_count: Size,
  settings: Settings,
) -> Study {
  require training_count < trips.size, training_count <= max_trips
  claim identical(result.learned, learn(training_order((old trips)[..training_count]), settings))
  claim identical(
    result.errors,
    measure_errors(result.learned, world, (old trips)[training_count..]),
  )
  claim is_tally_of(result.training, (old trips)[..training_count])
  claim is_tally_of(result.held_back, (old trips)[training_count..])

  put_in_training_order(edit trips[..training_count])
  training = trips[..training_count]
  held_back = trips[training_count..]
  learned = learn(training, settings)
  errors = measure_errors(learned, world, held_back)
  Study { training: Tally.of(training), held_back: Tally.of(held_back), learned, errors }
}

fn measure_errors(learned: Learned, world: World?, held_back: [Trip]) -> Errors {
  // Every error is measured on all the held-back trips, and nothing is learned from them first.
  claim before Score.of(scored_on, _) { scored_on == held_back }
  claim Model.fit never called and balanced never called and Tally.average_log_odds never called

  Errors {
    average: Score.of(held_back, _ => learned.average_log_odds),
    shared_only: Score.of(held_back, conditions => learned.shared_only.log_odds(conditions)),
    with_private: Score.of(held_back, conditions => learned.with_private.log_odds(conditions)),
    truth: world.map(known => Score.of(held_back, conditions => known.log_odds(conditions))),
  }
}

// Both models start from nothing and get the same training, so only their layouts differ.
fn learn(training: [Trip], settings: Settings) -> Learned {
  claim is_ranked(result.census) and is_census_of(result.census, training)
  claim result.shared_only.layout.slots == settings.slots
    and result.shared_only.layout.private.is_empty()
  claim result.with_private.layout.slots == settings.slots
  claim result.with_private.layout.private
    == choose_private(result.census, settings.slots, settings.private_slots).map(it => it.feature)
  claim identical(result.shared_only, train(result.shared_only.layout, training, settings))
  claim identical(result.with_private, train(result.with_private.layout, training, settings))

  // These two are about the trips and the weights, and don't depend on how the slots were chosen.
  claim is_fair(result.with_private.layout, training, settings.private_slots)
  claim wastes_nothing(result.with_private.layout, training, settings.private_slots)

  Settings { slots, private_slots, .. } = settings
  census = rank_features(training)
  private = choose_private(census, slots, private_slots).map(counted => counted.feature)
  (shared_only, with_private) = parallel.both_complete(
    () => train(Layout.new(slots, []), training, settings),
    () => train(Layout.new(slots, private), training, settings),
  )

  // The proof that nothing is wasted takes a long search without these steps.
  spec chosen = choose_private(census, slots, private_slots)
  prove every it in census { private.has(it.feature) == chosen.has(it) }

  // The rival that made a feature move is still in the slot that it left.
  prove every moved in chosen {
    any rival in census {
      with_private.layout.position(rival.feature) == slot_of(moved.feature, slots)
    }
  }

  Learned {
    average_log_odds: Tally.of(training).average_log_odds(),
    census,
    shared_only,
    with_private,
  }
}

fn train(take layout: Layout, training: [Trip], settings: Settings) -> Model {
  claim if Model.fit(old layout, training, settings.epochs) returns fitted {
    identical(result, if settings.balance { balanced(fitted, training) } else { fitted })
  }

  model = Model.fit(layout, training, settings.epochs)
  if settings.balance { balanced(model, training) } else { model }
}

// If two features of the training trips still use one weight, the table is full, and all that's in
// it is more frequent than they are, or wins the tie.
spec fn is_fair(layout: Layout, training: [Trip], room: Int) -> Bool {
  every left: Feature {
    every rival: Feature {
      if left != rival
          and true_uses(training, left) > 0
          and true_uses(training, rival) > 0
          and layout.position(left) == layout.position(rival) {
        layout.private.size == room and every moved in layout.private {
          true_uses(training, moved) > true_uses(training, left)
            or (true_uses(training, moved) == true_uses(training, left) and moved < left)
        }
      }
    }
  }
}

// Each private slot holds a different feature of the training trips, whose shared slot is still
// used by another.
spec fn wastes_nothing(layout: Layout, training: [Trip], room: Int) -> Bool {
  layout.private.size <= room
    and layout.private.all_distinct(feature => feature)
    and every moved in layout.private {
      true_uses(training, moved) > 0 and any rival: Feature {
        true_uses(training, rival) > 0 and layout.position(rival) == slot_of(moved, layout.slots)
      }
    }
}

spec fn is_tally_of(found: Tally, trips: [Trip]) -> Bool {
  found.trips == trips.size and found.claims == trips.count(trip => trip.had_claim)
}

// Whichever trips are held back, however many and wherever they came from, the same things are
// learned and the same bytes saved.
pub proof fn held_back_trips_teach_nothing(
  this_world: World?,
  these: [Trip],
  that_world: World?,
  those: [Trip],
  training_count: Size,
  settings: Settings,
) {
  require training_count < these.size, training_count < those.size, training_count <= max_trips
  require these[..training_count] == those[..training_count]
  claim if Study.run(this_world, these, training_count, settings) returns one {
    if Study.run(that_world, those, training_count, settings) returns other {
      identical(one.learned, other.learned)
        and model_file.encode(one.learned.with_private)
          == model_file.encode(other.learned.with_private)
    }
  }
}

// In whatever order the training trips come, the same report is printed and the same bytes saved.
pub proof fn training_order_changes_no_byte(
  world: World?,
  these: [Trip],
  those: [Trip],
  training_count: Size,
  settings: Settings,
  top: Size,
) {
  require training_count < these.size, training_count < those.size, training_count <= max_trips
  require is_permutation(these[..training_count], those[..training_count])
  require these[training_count..] == those[training_count..]
  claim if Study.run(world, these, training_count, settings) returns one {
    if Study.run(world, those, training_count, settings) returns other {
      report.render(one, top) == report.render(other, top)
        and model_file.encode(one.learned.with_private)
          == model_file.encode(other.learned.with_private)
    }
  }

  any_order_gives_the_same(these[..training_count], those[..training_count])
}
