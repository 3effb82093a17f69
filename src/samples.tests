// The trips, commands and reports that the tests of several modules use.
import ./trips { Trip }

pub type Few = Int where 0 <= it <= 24

pub const hidden_file_of_m = ".m.af63e04c8601f358.saving~"

pub const trip_header = "district,hour,weather,road,claim\n"

pub fn file_of(trips: [Trip]) -> Text {
  var text: Text = trip_header
  for trip in trips {
    it = trip.conditions
    text.add("{it.district},{it.hour},{it.weather.name},{it.road.name},{Int(trip.had_claim)}\n")
  }

  text
}

pub const bad_trips = "{trip_header}7,12,clear,street,0\n\n7,19,storm,dirt,1\n7,24,clear,street,0\n"

// The rest are three small fits, each with the report that it prints.

pub const fit_forty =
  "--trips 40 --test-trips 10 --districts 7 --slots 16 --private-slots 4 --top 1"

pub const forty_trips_report = """
  Trips           trips  claims
    for training     40       2
    held back        10       0

  Error on held-back trips  log loss  Brier score
    average claim rate      0.074108     0.005102
    shared slots only       0.066837     0.004181
    with private slots      0.067073     0.004210
    true odds               0.036232     0.001480

  Collisions among 367 features   before   after
    shared slots                      16      16
    private slots                      0       4
    collisions                       351     347
    slots with a collision            16      16
    features that collide            367     363
    their share of all uses      100.00%  89.83%

  Most frequent with a private slot  trips   weight
    clear                               19  -0.0016

  Most frequent that still collide  trips  slot  shared with
    district 1, clear                  10     5           22

  """

pub const eleven_trips = """
  trip,claim,road,weather,hour,district
  A1,0,street,clear,12,7
  A2,1,cobbles,storm,19,7
  A3,0,street,clear,07,31
  A4,0,avenue,clear,12,7
  A5,0,street,drizzle,19,31
  A6,1,highway,fog,0,1048575
  A7,0,street,clear,12,7
  A8,0,dirt,clear,23,7
  A9,1,cobbles,storm,19,31
  A10,0,street,clear,12,7
  A11,0,avenue,fog,3,500

  """

pub const fit_eleven = "--from trips.csv --slots 8 --private-slots 3 --epochs 26 --top 3"

pub const eleven_trips_report = """
  Trips           trips  claims
    for training      8       2
    held back         3       1

  Error on held-back trips  log loss  Brier score
    average claim rate      0.639108     0.223333
    shared slots only       0.763352     0.269616
    with private slots      0.711862     0.260401

  Collisions among 87 features   before   after
    shared slots                      8       8
    private slots                     0       3
    collisions                       79      76
    slots with a collision            8       8
    features that collide            87      84
    their share of all uses     100.00%  88.33%

  Most frequent with a private slot  trips   weight
    clear                                5  -0.1282
    district 7                           5  -0.0423
    street                               4  -0.0927

  Most frequent that still collide  trips  slot  shared with
    district 7, clear                   4     7            7
    clear, street                       3     2           10
    12h                                 3     2           10

  """

pub const five_rows = """
  7,12,clear,street,0
  7,8,drizzle,avenue,0
  31,12,clear,street,0
  31,19,storm,dirt,1
  500,19,fog,cobbles,1

  """

// The training trips are four of each of those rows, and one more of each is held back.
pub fn sorted_trips() -> Text {
  trip_header + five_rows.lines().map(line => "{line}\n".repeat(4)).join("") + five_rows
}

pub const fit_sorted = "--from sorted.csv --slots 8 --private-slots 2 --epochs 8 --top 2"

pub const sorted_report = """
  Trips           trips  claims
    for training     20       8
    held back         5       2

  Error on held-back trips  log loss  Brier score
    average claim rate      0.673183     0.240083
    shared slots only       0.445978     0.136352
    with private slots      0.388479     0.107855

  Collisions among 65 features   before   after
    shared slots                      8       8
    private slots                     0       2
    collisions                       57      55
    slots with a collision            8       8
    features that collide            65      63
    their share of all uses     100.00%  94.67%

  Most frequent with a private slot  trips   weight
    street                               8  -0.1211
    clear                                8  -0.1211

  Most frequent that still collide  trips  slot  shared with
    clear, street                       8     2           11
    12h                                 8     2           11

  """
