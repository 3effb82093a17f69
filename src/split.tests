import server/scenarios { run_command, write_file }
import ./command { refused, row, saved_by, with_tool }
import ./samples { file_of, trip_header }
import ./world { World }

fn lopsided(training: (Int, Int), held_back: (Int, Int)) -> Bool {
  is_lopsided(
    Tally { claims: training.0, trips: training.1 },
    Tally { claims: held_back.0, trips: held_back.1 },
  )
}

test "a part has to be off by more than 30, unrounded" {
  expect not lopsided((60, 100), (0, 100)) and not lopsided((0, 100), (60, 100))
  expect lopsided((61, 100), (0, 100)) and lopsided((0, 100), (61, 100))
  expect not lopsided((150, 800), (0, 200)) and lopsided((151, 800), (0, 200))
}

test "either part counts, if it's off by more than a quarter of its share" {
  (claims, expected) = each((149, true), (150, false), (250, false), (251, true))
  small = (claims, 2000)
  large = (1000 - claims, 8000)
  expect lopsided(large, small) == expected and lopsided(small, large) == expected
}

test "the largest counts don't overflow" {
  many = 1 << 40
  expect lopsided((0, many), (many, many)) and not lopsided((many, many), (many, many))
}

// Returns 200 trips, of which the first few had claims.
fn claims_first(claims: Int) -> Text {
  trip_header
    + List.filled_by(200, n => "{1 + n % 3},{n % 2},clear,street,{Int(n < claims)}\n").join("")
}

const fit_halves = "--test-trips 100 --slots 14 --private-slots 2 --top 0"

test "a lopsided split gets a warning, and the usual report" with scenarios {
  with_tool(() => {
    write_file("first.csv", claims_first(62))
    result = run_command("--from first.csv {fit_halves}")
    expect result.exit_code == 0
    expect result.stderr
      == "risktable: warning: first.csv: the claim rate is 62.00% (62 of 100) "
        + "in the training trips, but 0.00% (0 of 100) in those held back\n"
    expect result.stdout == """
      Trips           trips  claims
        for training    100      62
        held back       100       0

      Error on held-back trips  log loss  Brier score
        average claim rate      0.961411     0.381488
        shared slots only       0.966032     0.383619
        with private slots      0.964682     0.382987

      Collisions among 47 features  before   after
        shared slots                    14      14
        private slots                    0       2
        collisions                      33      31
        slots with a collision          13      13
        features that collide           46      44
        their share of all uses     97.80%  84.47%

      """

    // Holding back one trip with a claim gives no warning, and the same model.
    write_file("even.csv", claims_first(62).lines()[..101].join("\n") + "\n1,0,clear,street,1")
    options = "--slots 14 --private-slots 2"
    expect saved_by("--from first.csv --test-trips 100 {options}")
      == saved_by("--from even.csv --test-trips 1 {options}")
  })
}

test "a warning is one line whatever the file's name, and only comes past the limit"
    with scenarios {
  (claims, lines) = each((60, 0), (61, 1))
  with_tool(() => {
    write_file("a\nb.csv", claims_first(claims))
    result = run_command("--from 'a\nb.csv' {fit_halves}")
    expect result.exit_code == 0 and result.stderr.count("\n") == lines
  })
}

test "the last fifth is rounded up" with scenarios {
  (count, held_back) = each((2, 1), (5, 1), (6, 2), (10, 2), (14, 3))
  with_tool(() => {
    write_file("trips.csv", file_of(World { seed: 1, districts: 6 }.make_trips(count)))
    report = run_command("--from trips.csv").stdout
    expect row(report, "for training")[0] == "{count - held_back}"
    expect row(report, "held back")[0] == "{held_back}"
  })
}

test "a file is refused if no trip is left for training" with scenarios {
  (count, option, reason) = each(
    (0, "", "it has 0 trips, so holding back 0"),
    (1, "", "it has 1 trip, so holding back 1"),
    (11, "--test-trips 11", "it has 11 trips, so holding back 11"),
    (11, "--test-trips 12", "it has 11 trips, so holding back 12"),
  )
  with_tool(() => {
    write_file("trips.csv", file_of(World { seed: 1, districts: 6 }.make_trips(count)))
    expect run_command("--from trips.csv {option}")
      == refused("trips.csv: {reason} leaves none for training")
  })
}
