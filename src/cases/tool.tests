// Runs the real main on a simulated machine, for main.tests and the cases in this folder.
import server/scenarios { CommandResult, run_command }
import ../main

// A plan that's fully covered. It's also on the machine's disk, as the file "halves".
pub const halves = """
  array 100 8
  writer even  start 0 0  spacing 2 1  block 1 8  count 50 1
  writer odd   start 1 0  spacing 2 1  block 1 8  count 50 1
  """

// Two writers that collide at position 4, and end at 8.
pub const off_by_one = """
  writer low   start 0  spacing 1  block 5  count 1
  writer high  start 4  spacing 1  block 5  count 1
  """

pub fn with_tool(scene: fn()) {
  scenarios.run(main.main, autostart: false, files: [("halves", halves)], scene)
}

pub fn expect_report(input: Str, exit_code: Int, report: Str) {
  with_tool(() => {
    expect run_command("", input: input) == CommandResult { exit_code, stdout: report + "\n" }
  })
}

// The option may stand on either side of the plan's name, and works with standard input.
pub fn expect_largest_first(plan: Str, exit_code: Int, report: Str) {
  expected = CommandResult { exit_code, stdout: report + "\n" }
  with_tool(() => {
    scenarios.write_file("job.plan", plan)
    expect run_command("--largest-first job.plan") == expected
    expect run_command("job.plan --largest-first") == expected
    expect run_command("--largest-first", input: plan) == expected
    expect run_command("--largest-first -", input: plan) == expected
    expect run_command("- --largest-first", input: plan) == expected
  })
}

// The refusal has to be the same with --largest-first and without.
pub fn expect_refusal(input: Str, message: Str) {
  expected = CommandResult { exit_code: 2, stderr: "slices: {message}\n" }
  with_tool(() => {
    expect run_command("", input: input) == expected
    expect run_command("--largest-first", input: input) == expected
  })
}
