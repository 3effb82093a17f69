import server/scenarios { CommandResult, remove_file, run_command, write_file }
import ./command { refused, saved_by, with_tool }
import ./samples { bad_trips, eleven_trips, file_of, fit_eleven, fit_forty }
import ./study { Settings, Study }
import ./trips { Trip }
import ./world { World }

const one_trip = "road,weather,hour,district\ncobbles,storm,19,7\n"

test "it prices new trips with a model of a file's trips" with scenarios {
  with_tool(() => {
    write_file("trips.csv", eleven_trips)
    _ = saved_by(fit_eleven)
    remove_file("trips.csv")
    write_file(
      "new.csv",
      "\u{feff}district,hour,weather,road,courier,claim\r\n"
        + "7,19,storm,cobbles,\"Souza, \"\"Zé\"\"\",\r\n\r\n"
        + "\"7\",12,clear,street,\"Lima\",?\r\n900,04,fog,dirt,,0",
    )
    expect run_command("--predict new.csv --model m") == CommandResult {
      stdout: "district,hour,weather,road,courier,claim,chance\n"
        + "7,19,storm,cobbles,\"Souza, \"\"Zé\"\"\",,0.648827\n"
        + "7,12,clear,street,Lima,?,0.114706\n900,04,fog,dirt,,0,0.452567\n",
    }
  })
}

test "it prices a trip with a model of made-up trips" with scenarios {
  with_tool(() => {
    _ = saved_by(fit_forty)
    write_file("one.csv", one_trip)
    expect run_command("--predict one.csv --model m") == CommandResult {
      stdout: "road,weather,hour,district,chance\ncobbles,storm,19,7,0.061811\n",
    }
  })
}

test "each trip gets the chance that the model gave before it was saved" (
  seed: u64,
  others: List<Trip>,
) with scenarios {
  trips = World { seed, districts: 3 }.make_trips(21)
  found = Study.run(none, trips, 20, Settings { slots: 50, private_slots: 30, epochs: 9 })
  with_tool(() => {
    _ = saved_by(
      "--seed {seed} --districts 3 --trips 20 --test-trips 1 --slots 50 --private-slots 30 --epochs 9"
    )
    write_file("new.csv", file_of(others + trips))
    lines = run_command("--predict new.csv --model m").stdout.lines().map(line => "{line}")
    expect lines.size == 1 + others.size + trips.size
    for at, trip in others + trips {
      odds = found.learned.with_private.log_odds(trip.conditions).exp()
      expect lines[1 + at].ends_with(",{(odds / (1.0 + odds)).to_fixed(6)}")
    }
  })
}

test "if either file is refused, it's named and nothing is priced" with scenarios {
  (trips, model, message) = each(
    ("one.csv", "trips.csv", "trips.csv: it isn't a model that risktable saved"),
    ("one.csv", "short", "short: the model is damaged: it isn't the size that it should be"),
    ("one.csv", "changed", "changed: the model is damaged: its checksum is wrong"),
    ("one.csv", "lost", "lost: no such file or folder"),
    ("lost.csv", "m", "lost.csv: no such file or folder"),
    ("bad.csv", "m", "bad.csv: line 5: hour has to be a number from 0 to 23"),
  )
  with_tool(() => {
    var saved = saved_by(fit_forty)
    write_file("short", saved[..saved.size - 1])
    saved[50] ^= 1
    write_file("changed", saved)
    write_file("one.csv", one_trip)
    write_file("trips.csv", eleven_trips)
    write_file("bad.csv", bad_trips)
    expect run_command("--predict {trips} --model {model}") == refused(message)
  })
}
