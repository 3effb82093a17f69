import server/scenarios { CommandResult, run_command, write_file }
import ./command { expect_bad_option, saved_by, with_tool }
import ./samples { eleven_trips, fit_forty }

test "a number that's out of range is refused" with scenarios {
  arguments = each(
    "--trips 0",
    "--trips 4294967296",
    "--test-trips 0",
    "--districts 0",
    "--districts 1048576",
    "--slots 0",
    "--slots 2147483649",
    "--private-slots -1",
    "--epochs 0",
    "--top -1",
    "--seed -1",
  )
  with_tool(() => expect_bad_option(arguments, arguments.cut(' ').0))
}

test "--from refuses the options for making up trips, even at their defaults" with scenarios {
  option = each("--trips 1000000", "--districts 1000", "--seed 1")
  with_tool(() => {
    write_file("trips.csv", eleven_trips)
    expect_bad_option("--from trips.csv {option}", "--from can't be used with {option.cut(' ').0}")
  })
}

test "--predict and --model need each other" with scenarios {
  (arguments, message) = each(
    ("--predict a", "--predict needs --model"),
    ("--model m", "--model needs --predict"),
    ("--model m --from a", "--model needs --predict"),
  )
  with_tool(() => expect_bad_option(arguments, message))
}

test "--predict refuses any other option, even at its default" with scenarios {
  option = each(
    "--from a",
    "--trips 1000000",
    "--test-trips 250000",
    "--districts 1000",
    "--slots 2048",
    "--private-slots 512",
    "--epochs 2",
    "--balance",
    "--top 5",
    "--seed 1",
    "--save b",
  )
  with_tool(() => {
    expect_bad_option(
      "--predict a --model m {option}",
      "--predict can't be used with {option.cut(' ').0}",
    )
  })
}

test "an option that's given two values is refused, even if they're equal" with scenarios {
  (option, value) = each(
    ("--from", "a.csv"),
    ("--trips", "3"),
    ("--test-trips", "3"),
    ("--districts", "3"),
    ("--slots", "3"),
    ("--private-slots", "3"),
    ("--epochs", "3"),
    ("--top", "3"),
    ("--seed", "3"),
    ("--save", "m"),
    ("--predict", "a.csv"),
    ("--model", "m"),
  )
  again = each(" {value}", "={value}", " 5")
  with_tool(() => {
    expect run_command("{option} {value} {option}{again}") == CommandResult {
      exit_code: 2,
      stderr: "risktable: {option} was given twice (see --help)\n",
    }
  })
}

test "--balance takes no value" with scenarios {
  option = each("--balance=true", "--balance=false", "--balance 1")
  with_tool(() => expect_bad_option("{fit_forty} {option}", "see --help"))
}

test "--balance has no value, so it may be repeated" with scenarios {
  with_tool(() => {
    expect saved_by("{fit_forty} --balance --balance") == saved_by("{fit_forty} --balance")
  })
}
