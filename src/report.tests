import server/scenarios { run_command }
import ./command { row, with_tool }
import ./plain_report { Request, expected_lines }
import ./samples { Few }
import ./trips { District }

test "one trip's 15 features, in one shared slot and two private ones" with scenarios {
  with_tool(() => {
    report = run_command("--trips 1 --test-trips 1 --slots 1 --private-slots 2 --top 3").stdout
    expect report == """
      Trips           trips  claims
        for training      1       0
        held back         1       0

      Error on held-back trips  log loss  Brier score
        average claim rate      0.405465     0.111111
        shared slots only       0.173783     0.025447
        with private slots      0.190396     0.030056
        true odds               0.010618     0.000112

      Collisions among 15 features   before   after
        shared slots                      1       1
        private slots                     0       2
        collisions                       14      12
        slots with a collision            1       1
        features that collide            15      13
        their share of all uses     100.00%  86.67%

      Most frequent with a private slot  trips   weight
        avenue                               1  -0.0044
        drizzle                              1  -0.0044

      Most frequent that still collide  trips  slot  shared with
        drizzle, avenue                     1     0           12
        15h                                 1     0           12
        15h, avenue                         1     0           12

      """
  })
}

test "with room for every colliding feature, no collision remains" with scenarios {
  with_tool(() => {
    report = run_command("--trips 100 --test-trips 1 --slots 50 --private-slots 5000").stdout
    expect row(report, "collisions") == [row(report, "private slots")[1], "0"]
    expect row(report, "their share of all uses") == ["100.00%", "0.00%"]
    expect not report.contains("still collide")
  })
}

fn expect_plain_report(request: Request) {
  Request { trips, test_trips, districts, slots, private_slots, epochs, top, seed, .. } = request
  result = run_command(
    "--trips {trips} --test-trips {test_trips} --districts {districts} --slots {slots} "
      + "--private-slots {private_slots} --epochs {epochs} --top {top} --seed {seed}"
      + (if request.balance { " --balance" } else { "" })
  )
  expect result.exit_code == 0 and result.stderr == ""
  expect result.stdout.lines().map(line => line.words().list().join(" ")) == expected_lines(request)
}

// No option has its default or another's value, so one that's ignored or swapped shows. The table
// ends some slots' collisions and not others', so the report's two columns differ too.
test "a report in which every option matters agrees with the plain version" with scenarios {
  with_tool(() => expect_plain_report(Request {
    trips: 60,
    test_trips: 90,
    districts: 4,
    slots: 300,
    private_slots: 40,
    epochs: 7,
    top: 9,
    seed: u64.max_value() - 1,
    balance: each(false, true),
  }))
}

test "long lists and counts in the thousands agree with the plain version" with scenarios {
  with_tool(() => expect_plain_report(Request {
    trips: 3000,
    test_trips: 1000,
    districts: 1,
    slots: 1,
    private_slots: each(2, 310),
    epochs: 1,
    top: 400,
    seed: 3,
  }))
}

test "any small report agrees with the plain version" (
  seed: u64,
  extra_trips: Few,
  extra_test_trips: Few,
  districts: District,
  extra_slots: u8,
  private_slots: u8,
  extra_epochs: Few,
  top: u8,
  balance: Bool,
) with scenarios {
  with_tool(() => expect_plain_report(Request {
    trips: 1 + extra_trips,
    test_trips: 1 + extra_test_trips,
    districts,
    slots: 1 + Int(extra_slots),
    private_slots,
    epochs: 1 + extra_epochs,
    top,
    seed,
    balance,
  }))
}
