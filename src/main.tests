// Whole sessions, from a file of trips to its prices. The tests of each job are beside its module.
import server/scenarios { CommandResult, run_command, write_file }
import ./command { refused, saved_by, with_tool }
import ./samples { trip_header }

test "the first example in README.md prints what it shows" with scenarios {
  past_rows = """
    7,12,clear,street,0
    7,19,storm,cobbles,1
    31,8,clear,avenue,0
    7,12,drizzle,street,0
    31,19,storm,dirt,1
    31,12,clear,street,0
    7,8,fog,avenue,0
    7,19,clear,street,0
    31,19,storm,cobbles,1
    7,8,clear,street,0

    """
  new_trips = """
    courier,district,hour,weather,road
    Ana,7,12,clear,street
    Bruno,31,19,storm,cobbles

    """
  prices = """
    courier,district,hour,weather,road,chance
    Ana,7,12,clear,street,0.156269
    Bruno,31,19,storm,cobbles,0.472397

    """
  with_tool(() => {
    write_file("trips.csv", trip_header + past_rows)
    write_file("new.csv", new_trips)
    _ = saved_by("--from trips.csv --epochs 20")
    expect run_command("--predict new.csv --model m") == CommandResult { stdout: prices }
  })
}

const nine_rows = """
  4,18,storm,cobbles,01
  4,12,clear,street,0
  12,12,clear,street,00
  4,18,clear,street,0
  12,2,fog,highway,1
  12,18,storm,street,0
  4,12,clear,avenue,0
  4,2,storm,cobbles,1
  12,12,clear,avenue,0

  """

test "a damaged model is replaced by a whole one, which prices trips" with scenarios {
  options = "--slots 40 --private-slots 500 --epochs 12 --top 2"
  with_tool(() => {
    write_file("trips.csv", trip_header + nine_rows)
    write_file("m", "risktbl1 cut short")
    report = """
      Trips           trips  claims
        for training      7       2
        held back         2       1

      Error on held-back trips  log loss  Brier score
        average claim rate      0.752039     0.277778
        shared slots only       0.691313     0.250230
        with private slots      0.627249     0.220770

      Collisions among 73 features  before  after
        shared slots                    40     40
        private slots                    0     39
        collisions                      39      0
        slots with a collision          18      0
        features that collide           57      0
        their share of all uses     80.00%  0.00%

      Most frequent with a private slot  trips   weight
        street                               4  -0.0699
        clear                                4  -0.0689

      """
    expect run_command("--from trips.csv --save m {options}") == CommandResult { stdout: report }

    write_file(
      "new.csv",
      "chance,note,district,hour,weather,road\n"
        + "0.5,\"two\nlines\",4,2,storm,cobbles\n,\"a\",0012,12,clear,street\n",
    )
    expect run_command("--predict new.csv --model m") == CommandResult {
      stdout: "chance,note,district,hour,weather,road,chance\n"
        + "0.5,\"two\nlines\",4,2,storm,cobbles,0.404729\n,a,0012,12,clear,street,0.228894\n",
    }

    write_file("none.csv", "road,weather,hour,district")
    expect run_command("--predict none.csv --model m")
      == CommandResult { stdout: "road,weather,hour,district,chance\n" }
  })
}

test "with no private slots, a balanced fit reports the same for both models" with scenarios {
  options = "--slots 9 --private-slots 0 --epochs 5 --top 2 --balance --balance"
  with_tool(() => {
    write_file("trips.csv", trip_header + nine_rows)
    report = """
      Trips           trips  claims
        for training      7       2
        held back         2       1

      Error on held-back trips  log loss  Brier score
        average claim rate      0.752039     0.277778
        shared slots only       0.807747     0.301214
        with private slots      0.807747     0.301214

      Collisions among 73 features   before    after
        shared slots                      9        9
        private slots                     0        0
        collisions                       64       64
        slots with a collision            9        9
        features that collide            73       73
        their share of all uses     100.00%  100.00%

      Most frequent that still collide  trips  slot  shared with
        street                              4     3            6
        clear                               4     8            7

      """
    expect run_command("--from trips.csv {options}") == CommandResult { stdout: report }
  })
}

test "whichever job refuses a file, it's named and nothing is printed" with scenarios {
  (arguments, message) = each(
    (
      "--from split.csv",
      "split.csv: line 4: hour has to be a number from 0 to 23, in the row that starts on line 3",
    ),
    (
      "--predict twice.csv --model m",
      "twice.csv: line 1: the header has more than one hour column",
    ),
    (
      "--predict twice.csv --model torn",
      "torn: the model is damaged: it isn't the size that it should be",
    ),
    (
      "--from signed.csv --save signed.csv",
      "signed.csv: saving there would replace the trips in signed.csv",
    ),
  )
  with_tool(() => {
    write_file("trips.csv", trip_header + nine_rows)
    _ = saved_by("--from trips.csv")
    write_file(
      "split.csv",
      "note,{trip_header}a,4,12,clear,street,0\n\"b\nc\",4,24,clear,street,0\n",
    )
    write_file("twice.csv", "hour,{trip_header}1,4,12,clear,street,0\n")
    write_file("torn", "risktbl1 cut short")
    write_file("signed.csv", "risktbl1,{trip_header}a,4,12,clear,street,0\nb,4,18,storm,dirt,1\n")
    expect run_command(arguments) == refused(message)
  })
}
