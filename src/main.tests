// These tests run the real main on a simulated machine.
import server/scenarios { run_command }

fn with_tool(scene: fn()) { scenarios.run(main, autostart: false, scene) }

// Returns the words that follow a label in the report.
fn row(report: Str, label: Str) -> List<Text> {
  line = report.lines().first_where(it => it.trim().starts_with(label)) else panic("no {label}")
  line.trim().trim_prefix(label).words().map(word => "{word}")
}

test "it trains and tests on as many trips as it's asked to" with scenarios {
  with_tool(() => {
    report = run_command("--trips 1200 --test-trips 70").stdout
    expect row(report, "for training")[0] == "1,200"
    expect row(report, "held back")[0] == "70"
  })
}

test "a number that's out of range is refused" with scenarios {
  arguments = each(
    "--trips 0",
    "--trips 4294967296",
    "--test-trips 0",
    "--districts 0",
    "--districts 1048576",
    "--slots 0",
    "--slots 2147483649",
    "--private-slots -1",
    "--epochs 0",
    "--seed -1",
  )
  with_tool(() => {
    result = run_command(arguments)
    expect result.exit_code == 2 and result.stdout == ""
    expect result.stderr.contains(arguments.cut(' ').0)
  })
}
