// These tests run the real main on a simulated machine.
import server/scenarios { run_command }

fn with_tool(scene: fn()) { scenarios.run(main, autostart: false, scene) }

test "it makes as many trips as it's asked for" with scenarios {
  with_tool(() => {
    expect run_command("--trips 200").stdout.starts_with("200 trips, ")
  })
}

test "a number that's out of range is refused" with scenarios {
  arguments =
    each("--trips 0", "--trips 4294967296", "--districts 0", "--districts 1048576", "--seed -1")
  with_tool(() => {
    result = run_command(arguments)
    expect result.exit_code == 2 and result.stdout == ""
    expect result.stderr.contains(arguments.cut(' ').0)
  })
}
