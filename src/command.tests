// Helpers for the tests that run the real main on a simulated machine. Each of those tests is
// beside the module whose job it tries.
import server/scenarios { CommandResult, read_file_bytes, run_command }
import ./main

pub fn with_tool(scene: fn()) { scenarios.run(main.main, autostart: false, scene) }

pub fn refused(message: Str) -> CommandResult {
  CommandResult { exit_code: 1, stderr: "risktable: {message}\n" }
}

pub fn expect_bad_option(arguments: Str, part_of_message: Str) {
  result = run_command(arguments)
  expect result.exit_code == 2 and result.stdout == ""
  expect result.stderr.contains(part_of_message)
}

// Saves to the file m, and returns its bytes.
pub fn saved_by(arguments: Str) -> List<u8> {
  expect run_command("{arguments} --save m").exit_code == 0
  read_file_bytes("m") else panic("nothing was saved")
}

// Returns the words that follow a label in the report.
pub fn row(report: Str, label: Str) -> List<Text> {
  line = report.lines().first_where(it => it.trim().starts_with(label)) else panic("no {label}")
  line.trim().trim_prefix(label).words().map(word => "{word}")
}
