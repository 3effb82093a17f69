// These tests run the real main on a simulated machine.
import random
import server/scenarios { CommandResult, read_file_bytes, run_command, write_file }
import ./command { refused, row, saved_by, with_tool }
import ./samples {
  Few, bad_trips, eleven_trips, eleven_trips_report, file_of, fit_eleven, fit_forty, fit_sorted,
  five_rows, hidden_file_of_m, sorted_report, sorted_trips, trip_header,
}
import ./trips { Trip }
import ./world { World }

test "it trains and tests on as many trips as it's asked to" with scenarios {
  with_tool(() => {
    report = run_command("--trips 1200 --test-trips 70").stdout
    expect row(report, "for training")[0] == "1,200"
    expect row(report, "held back")[0] == "70"
  })
}

test "the number of held-back trips changes no weight and no slot" with scenarios {
  with_tool(() => {
    reports =
      [1, 700].map(count => run_command("--trips 300 --test-trips {count} --top 999").stdout)
    learned = reports.map(report => report.cut_text("Collisions among").1 else panic("no section"))
    expect reports[0] != reports[1] and learned[0] == learned[1]
  })
}

test "it fits a file's trips, and holds back the last fifth" with scenarios {
  with_tool(() => {
    write_file("trips.csv", eleven_trips)
    expect run_command(fit_eleven) == CommandResult { stdout: eleven_trips_report }
  })
}

test "a file gets the report that the same trips would if they were made up" (
  seed: u64,
  extra_trips: Few,
  extra_test_trips: Few,
) with scenarios {
  (trips, test_trips) = (1 + extra_trips, 1 + extra_test_trips)
  options = "--test-trips {test_trips} --slots 40 --private-slots 9 --epochs 3 --top 7"
  with_tool(() => {
    write_file("trips.csv", file_of(World { seed, districts: 6 }.make_trips(trips + test_trips)))
    made_up = run_command("--trips {trips} --districts 6 --seed {seed} {options}").stdout
    expected = made_up.lines().filter(line => not line.contains("true odds")).join("\n")
    expect run_command("--from trips.csv {options}") == CommandResult { stdout: "{expected}\n" }
  })
}

test "the last fifth is rounded up" with scenarios {
  (count, held_back) = each((2, 1), (5, 1), (6, 2), (10, 2), (14, 3))
  with_tool(() => {
    write_file("trips.csv", file_of(World { seed: 1, districts: 6 }.make_trips(count)))
    report = run_command("--from trips.csv").stdout
    expect row(report, "for training")[0] == "{count - held_back}"
    expect row(report, "held back")[0] == "{held_back}"
  })
}

test "a file is refused if no trip is left for training" with scenarios {
  (count, option, reason) = each(
    (0, "", "it has 0 trips, so holding back 0"),
    (1, "", "it has 1 trip, so holding back 1"),
    (11, "--test-trips 11", "it has 11 trips, so holding back 11"),
    (11, "--test-trips 12", "it has 11 trips, so holding back 12"),
  )
  with_tool(() => {
    write_file("trips.csv", file_of(World { seed: 1, districts: 6 }.make_trips(count)))
    expect run_command("--from trips.csv {option}")
      == refused("trips.csv: {reason} leaves none for training")
  })
}

test "a file that's bad or missing is named" with scenarios {
  with_tool(() => {
    write_file("bad.csv", bad_trips)
    expect run_command("--from bad.csv")
      == refused("bad.csv: line 5: hour has to be a number from 0 to 23")
    expect run_command("--from lost.csv") == refused("lost.csv: no such file or folder")
  })
}

test "the same training trips give the same file, whatever is held back" (
  seed: u64,
  others: List<Trip>,
  last: Trip,
) with scenarios {
  balance = each("", " --balance")
  options = "--slots 32 --private-slots 10{balance}"
  with_tool(() => {
    write_file(
      "trips.csv",
      file_of(World { seed, districts: 1000 }.make_trips(20) + others + [last]),
    )
    expect saved_by("--from trips.csv --test-trips {others.size + 1} {options}")
      == saved_by("--trips 20 --test-trips 3 --seed {seed} {options}")
  })
}

test "--balance reports, saves and prices with the balanced models" with scenarios {
  with_tool(() => {
    write_file("sorted.csv", sorted_trips())
    write_file("five.csv", trip_header + five_rows)
    report = sorted_report
      .replace("0.445978     0.136352", "0.445619     0.136611")
      .replace("0.388479     0.107855", "0.387172     0.108396")
    expect run_command("{fit_sorted} --balance --save m") == CommandResult { stdout: report }
    expect run_command("--predict five.csv --model m").stdout == """
      district,hour,weather,road,claim,chance
      7,12,clear,street,0,0.227208
      7,8,drizzle,avenue,0,0.228832
      31,12,clear,street,0,0.322821
      31,19,storm,dirt,1,0.733998
      500,19,fog,cobbles,1,0.487142

      """
  })
}

test "--balance leaves the models as fitted when there's nothing but claims" with scenarios {
  options = "--slots 10 --private-slots 3 --epochs 2 --top 0 --balance"
  with_tool(() => {
    write_file(
      "claims.csv",
      trip_header + "7,12,clear,street,1\n31,19,storm,dirt,1\n7,19,storm,street,1\n",
    )
    write_file("five.csv", trip_header + five_rows)
    expect run_command("--from claims.csv --save m {options}").stdout == """
      Trips           trips  claims
        for training      2       2
        held back         1       1

      Error on held-back trips  log loss  Brier score
        average claim rate      0.287682     0.062500
        shared slots only       0.249864     0.048882
        with private slots      0.254972     0.050653

      Collisions among 30 features  before   after
        shared slots                    10      10
        private slots                    0       3
        collisions                      20      17
        slots with a collision           7       7
        features that collide           27      24
        their share of all uses     90.00%  80.00%

      """
    expect run_command("--predict five.csv --model m").stdout == """
      district,hour,weather,road,claim,chance
      7,12,clear,street,0,0.778323
      7,8,drizzle,avenue,0,0.771320
      31,12,clear,street,0,0.775354
      31,19,storm,dirt,1,0.775864
      500,19,fog,cobbles,1,0.771492

      """
  })
}

test "--balance leaves the models as fitted when there are no claims" with scenarios {
  options = "--districts 3 --slots 16 --private-slots 2 --top 0 --seed 2 --balance"
  with_tool(() => {
    expect run_command("--trips 6 --test-trips 2 {options}").stdout == """
      Trips           trips  claims
        for training      6       0
        held back         2       0

      Error on held-back trips  log loss  Brier score
        average claim rate      0.133531     0.015625
        shared slots only       0.120307     0.012849
        with private slots      0.120925     0.012974
        true odds               0.042576     0.001751

      Collisions among 68 features   before   after
        shared slots                     16      16
        private slots                     0       2
        collisions                       52      50
        slots with a collision           16      16
        features that collide            68      66
        their share of all uses     100.00%  91.11%

      """
  })
}

// Every held-back trip has a claim, so counting even one of them would show.
test "the training trips' prices add up to their claims, whatever is held back" with scenarios {
  training = World { seed: 1, districts: 7 }.make_trips(200)
  held_back = training[..50].map(trip => Trip { ..trip, had_claim: true })
  with_tool(() => {
    write_file("trips.csv", file_of(training + held_back))
    write_file("training.csv", file_of(training))
    expect saved_by("--from trips.csv --balance")
      == saved_by("--trips 200 --test-trips 1 --districts 7 --balance")

    priced = run_command("--predict training.csv --model m").stdout
    expected =
      priced.lines()[1..].sum(line => { line.cut_last(',').1?.to_float() else panic("no chance") })
    expect (expected - F64(training.count(trip => trip.had_claim))).abs() < 200.0 * 1e-6
  })
}

test "--balance changes only the bias and the checksum of a saved model" with scenarios {
  with_tool(() => {
    (fitted, balanced) = (saved_by(fit_forty), saved_by("{fit_forty} --balance"))
    end = fitted.size - 4
    expect balanced.size == fitted.size and balanced[16..20] != fitted[16..20]
    expect balanced[..16] == fitted[..16] and balanced[20..end] == fitted[20..end]
  })
}

const held_back_rows = """
  7,12,clear,street,0
  7,8,fog,avenue,0
  31,19,storm,dirt,1
  500,3,drizzle,highway,0
  7,12,clear,street,0

  """

test "sorted training trips and the same ones reversed get the same prices" with scenarios {
  rows: List<Text> = [
    "31,19,storm,dirt,0\n".repeat(3),
    "31,19,storm,dirt,1\n".repeat(3),
    "500,3,drizzle,cobbles,1\n",
    "500,3,drizzle,highway,0\n",
    "7,12,clear,street,0\n".repeat(6),
    "7,12,clear,street,1\n".repeat(2),
    "7,8,fog,avenue,0\n".repeat(4),
  ]
  training = each(rows.join(""), rows.reversed().join(""))
  options = "--save m --slots 16 --private-slots 2 --epochs 9 --top 1"
  with_tool(() => {
    write_file("trips.csv", trip_header + training + held_back_rows)
    write_file("five.csv", trip_header + held_back_rows)
    write_file(hidden_file_of_m, trip_header + held_back_rows)
    expect run_command("--from trips.csv {options}").stdout == """
      Trips           trips  claims
        for training     20       6
        held back         5       1

      Error on held-back trips  log loss  Brier score
        average claim rate      0.535420     0.173967
        shared slots only       0.403806     0.118781
        with private slots      0.409787     0.120710

      Collisions among 67 features  before   after
        shared slots                    16      16
        private slots                    0       2
        collisions                      52      50
        slots with a collision          14      14
        features that collide           66      64
        their share of all uses     98.00%  91.33%

      Most frequent with a private slot  trips   weight
        district 7                          12  -0.0577

      Most frequent that still collide  trips  slot  shared with
        clear                               8    14            2

      """
    expect run_command("--predict five.csv --model m").stdout == """
      district,hour,weather,road,claim,chance
      7,12,clear,street,0,0.280134
      7,8,fog,avenue,0,0.160809
      31,19,storm,dirt,1,0.435685
      500,3,drizzle,highway,0,0.319824
      7,12,clear,street,0,0.280134

      """
  })
}

// Some trips differ only in their claim, so a tie that's left in the file's order would show.
test "the training trips give the same report and model in any order" (
  others: List<Trip>,
  last: Trip,
  seed: u64,
  balance: Bool,
) with scenarios {
  var training = others + [last, Trip { ..last, had_claim: not last.had_claim }]
  flag = if balance { " --balance" } else { "" }
  command = "--from trips.csv --test-trips 1 --slots 32 --private-slots 10 --save m{flag}"
  with_tool(() => {
    write_file("trips.csv", file_of(training + [last]))
    first = (run_command(command), read_file_bytes("m"))
    expect first.0.exit_code == 0

    var rng = random.new(seed)
    rng.shuffle(edit training)
    write_file("trips.csv", file_of(training + [last]))
    expect (run_command(command), read_file_bytes("m")) == first
  })
}

// Returns 200 trips, of which the first few had claims.
fn claims_first(claims: Int) -> Text {
  trip_header
    + List.filled_by(200, n => "{1 + n % 3},{n % 2},clear,street,{Int(n < claims)}\n").join("")
}

const fit_halves = "--test-trips 100 --slots 14 --private-slots 2 --top 0"

test "a lopsided split gets a warning, and the usual report" with scenarios {
  with_tool(() => {
    write_file("first.csv", claims_first(62))
    result = run_command("--from first.csv {fit_halves}")
    expect result.exit_code == 0
    expect result.stderr
      == "risktable: warning: first.csv: the claim rate is 62.00% (62 of 100) "
        + "in the training trips, but 0.00% (0 of 100) in those held back\n"
    expect result.stdout == """
      Trips           trips  claims
        for training    100      62
        held back       100       0

      Error on held-back trips  log loss  Brier score
        average claim rate      0.961411     0.381488
        shared slots only       0.966032     0.383619
        with private slots      0.964682     0.382987

      Collisions among 47 features  before   after
        shared slots                    14      14
        private slots                    0       2
        collisions                      33      31
        slots with a collision          13      13
        features that collide           46      44
        their share of all uses     97.80%  84.47%

      """

    // Holding back one trip with a claim gives no warning, and the same model.
    write_file("even.csv", claims_first(62).lines()[..101].join("\n") + "\n1,0,clear,street,1")
    options = "--slots 14 --private-slots 2"
    expect saved_by("--from first.csv --test-trips 100 {options}")
      == saved_by("--from even.csv --test-trips 1 {options}")
  })
}

test "a warning is one line whatever the file's name, and only comes past the limit"
    with scenarios {
  (claims, lines) = each((60, 0), (61, 1))
  with_tool(() => {
    write_file("a\nb.csv", claims_first(claims))
    result = run_command("--from 'a\nb.csv' {fit_halves}")
    expect result.exit_code == 0 and result.stderr.count("\n") == lines
  })
}
