import random
import server/scenarios { read_file_bytes, run_command, write_file }
import ./command { with_tool }
import ./plain_report { in_plain_order }
import ./samples { file_of, hidden_file_of_m, trip_header }
import ./trips { Conditions }
import ./world { World }

fn ordered(take trips: List<Trip>) -> List<Trip> {
  put_in_training_order(edit trips)
  trips
}

test "it agrees with the plain version" (trips: List<Trip>) {
  expect ordered(trips) == in_plain_order(trips)
}

test "it agrees with the plain version when many trips are alike" {
  trips = World { seed: 1, districts: 2 }.make_trips(each(1, 2, 30, 2310))
  expect ordered(trips) == in_plain_order(trips)
}

test "ten trips are taken seven apart" {
  trips = List.filled_by(10, i => Trip {
    conditions: Conditions { district: 5, hour: u8(9 - i), weather: :fog, road: :dirt },
    had_claim: false,
  })

  expect ordered(trips).map(trip => Int(trip.conditions.hour)) == [0, 7, 4, 1, 8, 5, 2, 9, 6, 3]
}

// 0.618034 times 500,000 is exactly 309,017, which has no common factor with it, but isn't above.
test "the stride is the first number above the mark that shares no factor with the count" {
  (count, expected) = each(
    (1, 1),
    (2, 3),
    (6, 5),
    (20, 13),
    (500_000, 309_019),
    (1_000_000, 618_037),
    (4_294_967_295, 2_654_435_818),
  )
  expect stride(count) == expected
}

const held_back_rows = """
  7,12,clear,street,0
  7,8,fog,avenue,0
  31,19,storm,dirt,1
  500,3,drizzle,highway,0
  7,12,clear,street,0

  """

test "sorted training trips and the same ones reversed get the same prices" with scenarios {
  rows: List<Text> = [
    "31,19,storm,dirt,0\n".repeat(3),
    "31,19,storm,dirt,1\n".repeat(3),
    "500,3,drizzle,cobbles,1\n",
    "500,3,drizzle,highway,0\n",
    "7,12,clear,street,0\n".repeat(6),
    "7,12,clear,street,1\n".repeat(2),
    "7,8,fog,avenue,0\n".repeat(4),
  ]
  training = each(rows.join(""), rows.reversed().join(""))
  options = "--save m --slots 16 --private-slots 2 --epochs 9 --top 1"
  with_tool(() => {
    write_file("trips.csv", trip_header + training + held_back_rows)
    write_file("five.csv", trip_header + held_back_rows)
    write_file(hidden_file_of_m, trip_header + held_back_rows)
    expect run_command("--from trips.csv {options}").stdout == """
      Trips           trips  claims
        for training     20       6
        held back         5       1

      Error on held-back trips  log loss  Brier score
        average claim rate      0.535420     0.173967
        shared slots only       0.403806     0.118781
        with private slots      0.409787     0.120710

      Collisions among 67 features  before   after
        shared slots                    16      16
        private slots                    0       2
        collisions                      52      50
        slots with a collision          14      14
        features that collide           66      64
        their share of all uses     98.00%  91.33%

      Most frequent with a private slot  trips   weight
        district 7                          12  -0.0577

      Most frequent that still collide  trips  slot  shared with
        clear                               8    14            2

      """
    expect run_command("--predict five.csv --model m").stdout == """
      district,hour,weather,road,claim,chance
      7,12,clear,street,0,0.280134
      7,8,fog,avenue,0,0.160809
      31,19,storm,dirt,1,0.435685
      500,3,drizzle,highway,0,0.319824
      7,12,clear,street,0,0.280134

      """
  })
}

// Some trips differ only in their claim, so a tie that's left in the file's order would show.
test "the training trips give the same report and model in any order" (
  others: List<Trip>,
  last: Trip,
  seed: u64,
  balance: Bool,
) with scenarios {
  var training = others + [last, Trip { ..last, had_claim: not last.had_claim }]
  flag = if balance { " --balance" } else { "" }
  command = "--from trips.csv --test-trips 1 --slots 32 --private-slots 10 --save m{flag}"
  with_tool(() => {
    write_file("trips.csv", file_of(training + [last]))
    first = (run_command(command), read_file_bytes("m"))
    expect first.0.exit_code == 0

    var rng = random.new(seed)
    rng.shuffle(edit training)
    write_file("trips.csv", file_of(training + [last]))
    expect (run_command(command), read_file_bytes("m")) == first
  })
}
