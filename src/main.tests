// The command line, the input and the help. The tests of whole reports are in cases/.
import server/scenarios { CommandResult, run_command }
import ./cases/tool { halves, with_tool }

test "a plan is read from a file or from standard input" with scenarios {
  with_tool(() => {
    expect run_command("halves") == run_command("", input: halves)
    expect run_command("halves") == run_command("-", input: halves)
  })
}

test "a plan that can't be read exits with 2, and prints no report" with scenarios {
  with_tool(() => {
    expect run_command("x")
      == CommandResult { exit_code: 2, stderr: "slices: \"x\": no such file or folder\n" }
    expect run_command("", input: "")
      == CommandResult { exit_code: 2, stderr: "slices: the plan has no array line\n" }
    expect run_command("", input: "array 5\nwriter a start 0")
      == CommandResult { exit_code: 2, stderr: "slices: line 2: spacing is missing\n" }
  })
}

test "a wrong command line exits with 2, and gives no verdict" with scenarios {
  arguments = each("--bad", "halves halves", "halves --largest-first halves")
  with_tool(() => {
    outcome = run_command(arguments, input: halves)
    expect outcome.exit_code == 2 and outcome.stdout == ""
  })
}

test "the help's ragged example is fully covered" with scenarios {
  with_tool(() => {
    help = run_command("--help").stdout
    example = help.cut_text("ragged edges:\n\n").1 else panic("there's no example in: {help}")
    expect run_command("", input: example.lines()[..2].join("\n")).exit_code == 0
  })
}

test "the help explains --largest-first" with scenarios {
  with_tool(() => {
    expect run_command("--help").stdout.contains("--largest-first  list the largest collisions")
  })
}
