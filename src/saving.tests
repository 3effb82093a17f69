import file_details
import server/scenarios {
  CommandResult, check_all_or_nothing, check_concurrent, main_host, read_file, read_file_bytes,
  run_command, write_file,
}
import ./command { refused, saved_by, with_tool }
import ./samples {
  bad_trips, eleven_trips, eleven_trips_report, fit_eleven, fit_forty, fit_sorted,
  forty_trips_report, hidden_file_of_m, sorted_report, sorted_trips,
}
import ./study { Settings, Study }
import ./world { World }

// What a save writes.

test "it saves the model with private slots, and still prints the report" with scenarios {
  with_tool(() => {
    write_file("trips.csv", eleven_trips)
    expect run_command("{fit_eleven} --save m") == CommandResult { stdout: eleven_trips_report }
    expect run_command("{fit_forty} --save m") == CommandResult { stdout: forty_trips_report }

    trips = World { seed: 1, districts: 7 }.make_trips(50)
    found = Study.run(none, trips, 40, Settings { slots: 16, private_slots: 4, epochs: 2 })
    expect model_file.decode(read_file_bytes("m") else []) == found.learned.with_private
  })
}

test "a model of over a megabyte is saved whole" with scenarios {
  trips = World { seed: 1, districts: 1000 }.make_trips(50)
  found = Study.run(none, trips, 40, Settings { slots: 300_000, private_slots: 512, epochs: 2 })
  with_tool(() => {
    saved = saved_by("--trips 40 --test-trips 10 --slots 300000")
    expect saved.size > 1_200_000 and saved == model_file.encode(found.learned.with_private)
  })
}

test "a model's size depends on the slots in use, and not on the room or the trips" with scenarios {
  with_tool(() => {
    expect saved_by("--trips 1 --test-trips 1 --slots 1 --private-slots 9999").size
      == saved_by("--trips 900 --test-trips 1 --slots 1 --private-slots 14").size
  })
}

// Saves that fail, are cut short or overlap.

test "a run that's refused leaves the earlier file" with scenarios {
  with_tool(() => {
    write_file("bad.csv", bad_trips)
    earlier = saved_by(fit_forty)
    expect run_command("--from bad.csv --save m")
      == refused("bad.csv: line 5: hour has to be a number from 0 to 23")
    expect read_file_bytes("m") == earlier
  })
}

test "no report is printed if the model can't be saved" with scenarios {
  with_tool(() => {
    expect run_command("{fit_forty} --save lost/m") == refused("lost/m: no such file or folder")
  })
}

test "a kill, a power cut or a failing disk leaves the earlier model or the new" with scenarios {
  with_tool(() => {
    _ = saved_by("{fit_forty} --seed 2")
    check_all_or_nothing("{fit_forty} --save m")
  })
}

test "two runs that save at once leave one whole model" with scenarios {
  with_tool(() => check_concurrent("{fit_forty} --save m", "{fit_forty} --slots 99 --save m"))
}

// The files that a save must leave alone.

test "--save refuses the file that --from reads, which can still be fitted" with scenarios {
  path = each("sorted.csv", "./sorted.csv", "/here/sorted.csv", "old/../sorted.csv")
  with_tool(() => {
    write_file("sorted.csv", sorted_trips())
    write_file("old/m", "earlier")
    expect run_command("--from sorted.csv --save {path}")
      == refused("{path}: saving there would replace the trips in sorted.csv")
    expect read_file("sorted.csv") == sorted_trips()
    expect run_command(fit_sorted) == CommandResult { stdout: sorted_report }
  })
}

test "saving over the trips is refused before they're read" with scenarios {
  with_tool(() => {
    write_file("bad.csv", bad_trips)
    expect run_command("--from bad.csv --save bad.csv")
      == refused("bad.csv: saving there would replace the trips in bad.csv")
  })
}

test "--save refuses a copy of the trips" with scenarios {
  with_tool(() => {
    write_file("trips.csv", eleven_trips)
    write_file("m", eleven_trips)
    expect run_command("{fit_eleven} --save m")
      == refused("m: it isn't a model, and the save would destroy it")
    expect read_file("trips.csv") == eleven_trips and read_file("m") == eleven_trips
  })
}

test "--save refuses a file that it can't read" with scenarios {
  contents = each("", "risktbl1")
  with_tool(() => {
    write_file("m", contents)
    main_host().edit_disk(disk => {
      with Fs, Disk, FileInfo, FileControl = edit disk { file_details.chmod("m", 0o200) }
    })

    expect run_command("{fit_forty} --save m") == refused("m: access is denied")
    expect read_file("m") == contents
  })
}

test "a save that would destroy trips is refused" with scenarios {
  (name, arguments) = each(
    ("t.csv", "--trips 40 --test-trips 10 --save t.csv"),
    (hidden_file_of_m, "--from {hidden_file_of_m} --save m"),
  )
  with_tool(() => {
    write_file(name, eleven_trips)
    result = run_command(arguments)
    expect result.exit_code == 1 and result.stdout == "" and result.stderr.contains(name)
    expect read_file(name) == eleven_trips and read_file("m") is none
  })
}

type Start = Int where 0 <= it <= 8
type Place = the_path | its_hidden_file
type Source = made_up | other_file | that_file

// The file begins with any part of the signature, so it may be empty, a damaged model or neither.
test "a save loses a file only if that's empty or begins as a model does" (
  start: Start,
  rest: List<u8>,
  has_trips: Bool,
  place: Place,
  source: Source,
) with scenarios {
  contents = concat(["risktbl1"[..start], if has_trips { eleven_trips.bytes } else { rest[..] }])
  name = if place == :the_path { "old/m" } else { "old/{hidden_file_of_m}" }
  arguments = match source {
    :made_up => "{fit_forty}"
    :other_file => "{fit_eleven}"
    :that_file => "--from {name}"
  }

  may_go = source != :that_file and (contents.is_empty() or contents.starts_with("risktbl1"))
  with_tool(() => {
    write_file("trips.csv", eleven_trips)
    write_file(name, contents)
    result = run_command("{arguments} --save old/m")
    expect (read_file_bytes(name) != contents) == may_go
    if may_go or (place == :its_hidden_file and source != :that_file) {
      expect result.exit_code == 0
      expect model_file.decode(read_file_bytes("old/m") else []).layout.slots >= 8
    } else {
      expect result.exit_code == 1 and result.stdout == "" and result.stderr.contains(name)
      expect place == :the_path or read_file("old/m") is none
    }
  })
}

test "two saves at once both spare the trips that have their hidden file's name" with scenarios {
  with_tool(() => {
    write_file(hidden_file_of_m, eleven_trips)
    check_concurrent("{fit_forty} --save m", "{fit_forty} --slots 99 --save m")
    expect read_file(hidden_file_of_m) == eleven_trips
  })
}
