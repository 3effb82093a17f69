import server/scenarios { CommandResult, run_command, write_file }
import ./command { saved_by, with_tool }
import ./features { full_feature }
import ./layout { Layout }
import ./model { FewEpochs, FewSlots }
import ./samples {
  file_of, fit_forty, fit_sorted, five_rows, sorted_report, sorted_trips, trip_header,
}
import ./trips { Trip }
import ./trips { Conditions }
import ./world { World }

test "with no weights, the bias is the nearest F32 to the claims' log odds" {
  count = 200_000
  claims = each(1, 10_000, 160_000, count - 1)
  log_odds = (F64(claims) / F64(count - claims)).ln()
  expect closest_bias(List.filled(count, F32(0)), claims) == F32(log_odds)
}

test "it finds the bias between two trips whose chances are far apart" {
  expect (closest_bias([F32(-3), F32(17)], 1) + 7.0).abs() < 1e-6
}

// Returns how far the trips' chances are from their claims.
fn miss(model: Model, trips: [Trip]) -> F64 {
  trips.sum(trip => model.chance(trip.conditions) - F64(Int(trip.had_claim))).abs()
}

test "no other bias brings the chances closer to the claims" (
  others: List<Trip>,
  claimed: Conditions,
  safe: Conditions,
  slots: FewSlots,
  epochs: FewEpochs,
  other_bias: F32,
) {
  trips = others
    + [Trip { conditions: claimed, had_claim: true }, Trip { conditions: safe, had_claim: false }]
  fitted = Model.fit(Layout.new(slots, [full_feature(claimed)]), trips, epochs)
  model = balanced(fitted, trips)
  expect model.with_bias(fitted.bias) == fitted
  expect miss(model, trips) < 1e-6 * F64(trips.size)

  // The allowance is for the rounding in this test's own sums.
  neighbors = [F32.min_value(), F32.max_value()].map(toward => model.bias.nextafter(toward))
  for bias in (neighbors + [fitted.bias, other_bias]).filter(it => not it.is_nan()) {
    expect miss(model, trips) <= miss(model.with_bias(bias), trips) + 1e-12
  }
}

test "a model is balanced however far off it starts" {
  (bias, weight) = each((0.0, 0.0), (1e30, 0.5), (-200.0, 60.0), (3.0, -60.0))
  trips = World { seed: 1, districts: 9 }.make_trips(200)
  model = Model.of(Layout.new(2, []), F32(bias), [F32(weight), F32(weight * 0.9)])
  expect miss(balanced(model, trips), trips) < 0.001
}

test "a model stays as fitted when no trip has a claim, or all do" {
  had_claim = each(false, true)
  trips = World { seed: 1, districts: 9 }.make_trips(50).map(trip => Trip { ..trip, had_claim })
  model = Model.fit(Layout.new(8, []), trips, 2)
  expect balanced(model, trips) == model
}

test "--balance reports, saves and prices with the balanced models" with scenarios {
  with_tool(() => {
    write_file("sorted.csv", sorted_trips())
    write_file("five.csv", trip_header + five_rows)
    report = sorted_report
      .replace("0.445978     0.136352", "0.445619     0.136611")
      .replace("0.388479     0.107855", "0.387172     0.108396")
    expect run_command("{fit_sorted} --balance --save m") == CommandResult { stdout: report }
    expect run_command("--predict five.csv --model m").stdout == """
      district,hour,weather,road,claim,chance
      7,12,clear,street,0,0.227208
      7,8,drizzle,avenue,0,0.228832
      31,12,clear,street,0,0.322821
      31,19,storm,dirt,1,0.733998
      500,19,fog,cobbles,1,0.487142

      """
  })
}

test "--balance changes only the bias and the checksum of a saved model" with scenarios {
  with_tool(() => {
    (fitted, moved) = (saved_by(fit_forty), saved_by("{fit_forty} --balance"))
    end = fitted.size - 4
    expect moved.size == fitted.size and moved[16..20] != fitted[16..20]
    expect moved[..16] == fitted[..16] and moved[20..end] == fitted[20..end]
  })
}

// Every held-back trip has a claim, so counting even one of them would show.
test "the training trips' prices add up to their claims, whatever is held back" with scenarios {
  training = World { seed: 1, districts: 7 }.make_trips(200)
  held_back = training[..50].map(trip => Trip { ..trip, had_claim: true })
  with_tool(() => {
    write_file("trips.csv", file_of(training + held_back))
    write_file("training.csv", file_of(training))
    expect saved_by("--from trips.csv --balance")
      == saved_by("--trips 200 --test-trips 1 --districts 7 --balance")

    priced = run_command("--predict training.csv --model m").stdout
    expected =
      priced.lines()[1..].sum(line => { line.cut_last(',').1?.to_float() else panic("no chance") })
    expect (expected - F64(training.count(trip => trip.had_claim))).abs() < 200.0 * 1e-6
  })
}

test "--balance leaves the models as fitted when there's nothing but claims" with scenarios {
  options = "--slots 10 --private-slots 3 --epochs 2 --top 0 --balance"
  with_tool(() => {
    write_file(
      "claims.csv",
      trip_header + "7,12,clear,street,1\n31,19,storm,dirt,1\n7,19,storm,street,1\n",
    )
    write_file("five.csv", trip_header + five_rows)
    expect run_command("--from claims.csv --save m {options}").stdout == """
      Trips           trips  claims
        for training      2       2
        held back         1       1

      Error on held-back trips  log loss  Brier score
        average claim rate      0.287682     0.062500
        shared slots only       0.249864     0.048882
        with private slots      0.254972     0.050653

      Collisions among 30 features  before   after
        shared slots                    10      10
        private slots                    0       3
        collisions                      20      17
        slots with a collision           7       7
        features that collide           27      24
        their share of all uses     90.00%  80.00%

      """
    expect run_command("--predict five.csv --model m").stdout == """
      district,hour,weather,road,claim,chance
      7,12,clear,street,0,0.778323
      7,8,drizzle,avenue,0,0.771320
      31,12,clear,street,0,0.775354
      31,19,storm,dirt,1,0.775864
      500,19,fog,cobbles,1,0.771492

      """
  })
}

test "--balance leaves the models as fitted when there are no claims" with scenarios {
  options = "--districts 3 --slots 16 --private-slots 2 --top 0 --seed 2 --balance"
  with_tool(() => {
    expect run_command("--trips 6 --test-trips 2 {options}").stdout == """
      Trips           trips  claims
        for training      6       0
        held back         2       0

      Error on held-back trips  log loss  Brier score
        average claim rate      0.133531     0.015625
        shared slots only       0.120307     0.012849
        with private slots      0.120925     0.012974
        true odds               0.042576     0.001751

      Collisions among 68 features   before   after
        shared slots                     16      16
        private slots                     0       2
        collisions                       52      50
        slots with a collision           16      16
        features that collide            68      66
        their share of all uses     100.00%  91.11%

      """
  })
}
