// The command line, the input and the help. The tests of whole reports are in cases/.
import server/scenarios { CommandResult, run_command }
import ./cases/tool { expect_report, halves, with_tool }

test "a plan is read from a file or from standard input" with scenarios {
  with_tool(() => {
    expect run_command("halves") == run_command("", input: halves)
    expect run_command("halves") == run_command("-", input: halves)
  })
}

test "a plan that can't be read exits with 2, and prints no report" with scenarios {
  with_tool(() => {
    expect run_command("x")
      == CommandResult { exit_code: 2, stderr: "slices: \"x\": no such file or folder\n" }
    expect run_command("", input: "")
      == CommandResult { exit_code: 2, stderr: "slices: the plan has no array line\n" }
    expect run_command("", input: "array 5\nwriter a start 0")
      == CommandResult { exit_code: 2, stderr: "slices: line 2: spacing is missing\n" }
  })
}

test "a wrong command line exits with 2, and gives no verdict" with scenarios {
  arguments = each("--bad", "halves halves", "halves --largest-first halves")
  with_tool(() => {
    outcome = run_command(arguments, input: halves)
    expect outcome.exit_code == 2 and outcome.stdout == ""
  })
}

test "the help's ragged example is fully covered" with scenarios {
  with_tool(() => {
    help = run_command("--help").stdout
    example = help.cut_text("ragged edges:\n\n").1 else panic("there's no example in: {help}")
    expect run_command("", input: example.lines()[..2].join("\n")).exit_code == 0
  })
}

test "the help explains --largest-first" with scenarios {
  with_tool(() => {
    expect run_command("--help").stdout.contains("--largest-first  list the largest collisions")
  })
}

test "a plan from Windows may have tabs, comments and its fields in any order" with scenarios {
  plan = "\u{feff}# Saved on Windows.\r\n"
    + "array 1_000 004\r\n\r\n"
    + "reader even\tcount 1 1\tblock 3 1\tspacing 1 1\tstart 997 2\r\n"
    + "writer even start 0 0 spacing 2 1 block 1 4 count 500 1 # writer x\r\n"
    + "writer odd block 1 4 count 499 1 start 1 0 spacing 2 1"

  expect_report(plan, 1, """
    Array: 1,000 x 4 (4,000 cells)
    Workers: 2 writers, 1 reader

    Collisions: none

    Reader even: 3 cells
      even supplies 1 cell, first at [998, 2]
      odd supplies 1 cell, first at [997, 2]
      No writer for 1 cell, such as [999, 2].

    Coverage: not full. No writer for 4 cells, such as [999, 0].
    """)
}

test "standard input doesn't stand in for a file that's missing" with scenarios {
  with_tool(() => {
    expect run_command(
      "absent.plan",
      input: "array 1\nwriter a start 0 spacing 1 block 1 count 1\n",
    ) == CommandResult { exit_code: 2, stderr: "slices: \"absent.plan\": no such file or folder\n" }
  })
}
