// Turns a study into the text that's printed.
import unicode
import ./collisions { Collisions, are_collisions_of }
import ./features { describe, features_per_trip }
import ./score { Score }
import ./study { Study }

// Each list of features has at most `top` rows, and an empty one is left out.
pub fn render(study: Study, top: Size) -> Text {
  // The collisions that are handed on for printing are those of the right model.
  claim before collisions_section(_, first, second) {
    are_collisions_of(first, study.learned.census, study.learned.hashed.layout, 0)
      and are_collisions_of(second, study.learned.census, study.learned.refined.layout, top)
  }

  claim before sharers_section(found) {
    are_collisions_of(found, study.learned.census, study.learned.refined.layout, top)
  }

  learned = study.learned
  before = Collisions.of(learned.census, learned.hashed.layout, 0)
  after = Collisions.of(learned.census, learned.refined.layout, top)
  [
    trips_section(study),
    errors_section(study),
    collisions_section(study, before, after),
    private_section(study, top),
    sharers_section(after),
  ]
    .filter(text => not text.is_empty())
    .join("\n")
}

fn trips_section(study: Study) -> Text {
  section([
    ["Trips", "trips", "claims"],
    counts_row("for training", study.training.trips, study.training.claims),
    counts_row("held back", study.held_back.trips, study.held_back.claims),
  ])
}

fn errors_section(study: Study) -> Text {
  var rows: List<List<Text>> = [
    ["Error on held-back trips", "log loss", "Brier score"],
    score_row("average claim rate", study.errors.average),
    score_row("shared slots only", study.errors.hashed),
    score_row("with private slots", study.errors.refined),
  ]
  if study.errors.truth is some(truth) { rows.push(score_row("true odds", truth)) }
  section(rows)
}

fn score_row(name: Str, score: Score) -> List<Text> {
  [name, score.log_loss.to_fixed(6), score.brier.to_fixed(6)]
}

fn collisions_section(study: Study, before: Collisions, after: Collisions) -> Text {
  learned = study.learned
  features = learned.census.size.with_commas()
  all_uses = study.training.trips * features_per_trip
  section([
    ["Collisions among {features} features", "before", "after"],
    counts_row("shared slots", learned.hashed.layout.slots, learned.refined.layout.slots),
    counts_row(
      "private slots",
      learned.hashed.layout.private.size,
      learned.refined.layout.private.size,
    ),
    counts_row("collisions", before.count, after.count),
    counts_row("slots with a collision", before.crowded_slots, after.crowded_slots),
    counts_row("features that collide", before.sharing_features, after.sharing_features),
    [
      "their share of all uses",
      percent(before.sharing_uses, all_uses),
      percent(after.sharing_uses, all_uses),
    ],
  ])
}

pub fn percent(part: Int, whole: Int) -> Text { "{(100.0 * F64(part) / F64(whole)).to_fixed(2)}%" }

fn private_section(study: Study, top: Size) -> Text {
  model = study.learned.refined
  var rows: List<List<Text>> = [["Most frequent with a private slot", "trips", "weight"]]
  for counted in study.learned.census {
    if rows.size > top { break }
    position = model.layout.position(counted.feature)
    if position < model.layout.slots { continue }
    rows.push([
      describe(counted.feature),
      Int(counted.uses).with_commas(),
      model.weights[position].to_fixed(4),
    ])
  }

  section(rows)
}

fn sharers_section(collisions: Collisions) -> Text {
  var rows: List<List<Text>> = [
    ["Most frequent that still collide", "trips", "slot", "shared with"],
  ]
  for sharer in collisions.most_frequent {
    rows.push([
      describe(sharer.counted.feature),
      Int(sharer.counted.uses).with_commas(),
      "{sharer.slot}",
      sharer.others.with_commas(),
    ])
  }

  section(rows)
}

fn counts_row(name: Str, first: Int, second: Int) -> List<Text> {
  [name, first.with_commas(), second.with_commas()]
}

// The first row is the heading, and the others are indented below it.
fn section(take rows: List<List<Text>>) -> Text {
  if rows.size == 1 { return "" }
  for edit row in rows[1..] { row[0].insert(0, "  ") }
  unicode.format_table(rows, [:left, :right, :right, :right])
}
