import server/scenarios { CommandResult, run_command, write_file }
import ./command { refused, row, saved_by, with_tool }
import ./samples { Few, bad_trips, eleven_trips, eleven_trips_report, file_of, fit_eleven }

test "it trains and tests on as many trips as it's asked to" with scenarios {
  with_tool(() => {
    report = run_command("--trips 1200 --test-trips 70").stdout
    expect row(report, "for training")[0] == "1,200"
    expect row(report, "held back")[0] == "70"
  })
}

test "it fits a file's trips, and holds back the last fifth" with scenarios {
  with_tool(() => {
    write_file("trips.csv", eleven_trips)
    expect run_command(fit_eleven) == CommandResult { stdout: eleven_trips_report }
  })
}

test "a file gets the report that the same trips would if they were made up" (
  seed: u64,
  extra_trips: Few,
  extra_test_trips: Few,
) with scenarios {
  (trips, test_trips) = (1 + extra_trips, 1 + extra_test_trips)
  options = "--test-trips {test_trips} --slots 40 --private-slots 9 --epochs 3 --top 7"
  with_tool(() => {
    write_file("trips.csv", file_of(World { seed, districts: 6 }.make_trips(trips + test_trips)))
    made_up = run_command("--trips {trips} --districts 6 --seed {seed} {options}").stdout
    expected = made_up.lines().filter(line => not line.contains("true odds")).join("\n")
    expect run_command("--from trips.csv {options}") == CommandResult { stdout: "{expected}\n" }
  })
}

test "a file that's bad or missing is named" with scenarios {
  with_tool(() => {
    write_file("bad.csv", bad_trips)
    expect run_command("--from bad.csv")
      == refused("bad.csv: line 5: hour has to be a number from 0 to 23")
    expect run_command("--from lost.csv") == refused("lost.csv: no such file or folder")
  })
}

test "the number of held-back trips changes no weight and no slot" with scenarios {
  with_tool(() => {
    reports =
      [1, 700].map(count => run_command("--trips 300 --test-trips {count} --top 999").stdout)
    learned = reports.map(report => report.cut_text("Collisions among").1 else panic("no section"))
    expect reports[0] != reports[1] and learned[0] == learned[1]
  })
}

test "the same training trips give the same file, whatever is held back" (
  seed: u64,
  others: List<Trip>,
  last: Trip,
) with scenarios {
  balance = each("", " --balance")
  options = "--slots 32 --private-slots 10{balance}"
  with_tool(() => {
    write_file(
      "trips.csv",
      file_of(World { seed, districts: 1000 }.make_trips(20) + others + [last]),
    )
    expect saved_by("--from trips.csv --test-trips {others.size + 1} {options}")
      == saved_by("--trips 20 --test-trips 3 --seed {seed} {options}")
  })
}
