// Turns a study into the text that's printed.
import unicode
import ./collisions { Collisions, are_collisions_of }
import ./features { describe, features_per_trip }
import ./score { Score }
import ./study { Study }

// Each list of features has at most `top` rows, and an empty one is left out.
pub fn render(study: Study, top: Size) -> Text {
  // The collisions that are handed on for printing are those of the right model.
  claim before collisions_section(_, shared_only, with_private) {
    are_collisions_of(shared_only, study.learned.census, study.learned.shared_only.layout, 0)
      and are_collisions_of(
        with_private, study.learned.census, study.learned.with_private.layout, top,
      )
  }

  claim before sharers_section(found) {
    are_collisions_of(found, study.learned.census, study.learned.with_private.layout, top)
  }

  learned = study.learned
  shared_only = Collisions.of(learned.census, learned.shared_only.layout, 0)
  with_private = Collisions.of(learned.census, learned.with_private.layout, top)
  [
    trips_section(study),
    errors_section(study),
    collisions_section(study, shared_only, with_private),
    private_section(study, top),
    sharers_section(with_private),
  ]
    .filter(text => not text.is_empty())
    .join("\n")
}

fn trips_section(study: Study) -> Text {
  section([
    ["Trips", "trips", "claims"],
    counts_row("for training", study.training.trips, study.training.claims),
    counts_row("held back", study.held_back.trips, study.held_back.claims),
  ])
}

fn errors_section(study: Study) -> Text {
  var rows: List<List<Text>> = [
    ["Error on held-back trips", "log loss", "Brier score"],
    score_row("average claim rate", study.errors.average),
    score_row("shared slots only", study.errors.shared_only),
    score_row("with private slots", study.errors.with_private),
  ]
  if study.errors.truth is some(truth) { rows.push(score_row("true odds", truth)) }
  section(rows)
}

fn score_row(name: Str, score: Score) -> List<Text> {
  [name, score.log_loss.to_fixed(6), score.brier.to_fixed(6)]
}

fn collisions_section(study: Study, shared_only: Collisions, with_private: Collisions) -> Text {
  learned = study.learned
  features = learned.census.size.with_commas()
  all_uses = study.training.trips * features_per_trip
  section([
    ["Collisions among {features} features", "before", "after"],
    counts_row("shared slots", learned.shared_only.layout.slots, learned.with_private.layout.slots),
    counts_row(
      "private slots",
      learned.shared_only.layout.private.size,
      learned.with_private.layout.private.size,
    ),
    counts_row("collisions", shared_only.count, with_private.count),
    counts_row("slots with a collision", shared_only.crowded_slots, with_private.crowded_slots),
    counts_row(
      "features that collide",
      shared_only.sharing_features,
      with_private.sharing_features,
    ),
    [
      "their share of all uses",
      percent(shared_only.sharing_uses, all_uses),
      percent(with_private.sharing_uses, all_uses),
    ],
  ])
}

pub fn percent(part: Int, whole: Int) -> Text { "{(100.0 * F64(part) / F64(whole)).to_fixed(2)}%" }

fn private_section(study: Study, top: Size) -> Text {
  model = study.learned.with_private
  var rows: List<List<Text>> = [["Most frequent with a private slot", "trips", "weight"]]
  for counted in study.learned.census {
    if rows.size > top { break }
    position = model.layout.position(counted.feature)
    if position < model.layout.slots { continue }
    rows.push([
      describe(counted.feature),
      Int(counted.uses).with_commas(),
      model.weights[position].to_fixed(4),
    ])
  }

  section(rows)
}

fn sharers_section(collisions: Collisions) -> Text {
  var rows: List<List<Text>> = [
    ["Most frequent that still collide", "trips", "slot", "shared with"],
  ]
  for sharer in collisions.most_frequent {
    rows.push([
      describe(sharer.counted.feature),
      Int(sharer.counted.uses).with_commas(),
      "{sharer.slot}",
      sharer.others.with_commas(),
    ])
  }

  section(rows)
}

fn counts_row(name: Str, first: Int, second: Int) -> List<Text> {
  [name, first.with_commas(), second.with_commas()]
}

// The first row is the heading, and the others are indented below it.
fn section(take rows: List<List<Text>>) -> Text {
  if rows.size == 1 { return "" }
  for edit row in rows[1..] { row[0].insert(0, "  ") }
  unicode.format_table(rows, [:left, :right, :right, :right])
}
