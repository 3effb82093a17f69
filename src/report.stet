// Turns a study into the text that's printed.
import unicode
import ./score { Score }
import ./study { Study, Tally }

pub fn render(study: Study) -> Text { [trips_section(study), errors_section(study)].join("\n") }

fn trips_section(study: Study) -> Text {
  section([
    ["Trips", "trips", "claims"],
    tally_row("for training", study.training),
    tally_row("held back", study.held_back),
  ])
}

fn tally_row(name: Str, tally: Tally) -> List<Text> {
  [name, tally.trips.with_commas(), tally.claims.with_commas()]
}

fn errors_section(study: Study) -> Text {
  section([
    ["Error on held-back trips", "log loss", "Brier score"],
    score_row("average claim rate", study.errors.average),
    score_row("shared slots only", study.errors.hashed),
    score_row("with private slots", study.errors.refined),
    score_row("true odds", study.errors.truth),
  ])
}

fn score_row(name: Str, score: Score) -> List<Text> {
  [name, score.log_loss.to_fixed(6), score.brier.to_fixed(6)]
}

// The first row is the heading, and the others are indented below it.
fn section(take rows: List<List<Text>>) -> Text {
  for edit row in rows[1..] { row[0].insert(0, "  ") }
  unicode.format_table(rows, [:left, :right, :right, :right])
}
