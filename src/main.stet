// slices [--largest-first] [PLAN]
//
// Reads a plan from the named file or standard input, and prints a report about it.
must only panic explicitly

import cli
import io
import system
import ./coverage
import ./plan
import ./report

// Checks whether workers' strided selections from an array collide or leave gaps.
//
// A plan has an array line, and then a line for each writer or reader. Each field has a number for
// each axis.
//
//   array 100 8
//   writer even  start 0 0  spacing 2 1  block 1 8  count 50 1
//   writer odd   start 1 0  spacing 2 1  block 1 8  count 50 1
//   reader top   start 0 0  spacing 1 1  block 5 8  count 1 1
//
// A worker takes no position at or past its stop, which cuts a block short. With a stop, the count
// may be left out, and the blocks then go on until the stop.
//
// A line with a grid and a step stands for a worker at each place in the grid, named like w[0,2].
// On each axis, a member starts at start plus its number times step, and the stop doesn't move. A
// plan's grids may have 1,000,000 members in all. These six share an array with ragged edges:
//
//   array 1000 1000
//   writer w  grid 2 3  step 64 64  start 0 0  spacing 128 192  block 64 64  stop 1000 1000
//
// The report follows the plan's order. With --largest-first, the collisions are listed by the
// number of cells that the pair shares, and each reader's suppliers by the number that they supply.
// Equal counts keep the plan's order. That can take longer, but the lines and the exit code are the
// same.
data Options {
  plan: cli.FileOrDash?,  // the plan to check, which is standard input if it's left out
  largest_first: Bool,    // list the largest collisions and suppliers first
}

Options is cli.Cli { plan as "PLAN" }

table Exit    | code: u8 {
  covered     | 0
  not_covered | 1
  bad_input   | 2
  lost_output | 3
}

fn complain(exit: Exit, message: Str) -> u8 {
  io.report(exit.code, "slices: {system.unquoted_line(message)}")
}

fn main() -> u8 {
  // A job that waits for exit code 0 never starts on a plan with a collision or a gap.
  claim if result == 0 {
    after cli.read<Options>(_, _, _, _, _) returned _ {
      any plan.parse(_) returned parsed { coverage.is_written_once(parsed) }
    }
  }

  claim if result == 1 {
    after cli.read<Options>(_, _, _, _, _) returned _ {
      any plan.parse(_) returned parsed { not coverage.is_written_once(parsed) }
    }
  }

  claim cli.read<Options> called
  claim before plan.parse(input) { last io.Reader.read_all returned text and text == input }
  claim before report.write(_, order, _, _) {
    last cli.read<Options> returned given and (order is :largest_first) == given.largest_first
  }

  options = cli.read<Options>("slices") catch e { return cli.report(e) }
  input = io.reader_or_stdin(options.plan?.path()).read_all() catch e {
    return complain(:bad_input, "{e}")
  }

  parsed = plan.parse(input) catch e {
    place = if e.line_number is some(number) { "line {number}: " } else { "" }
    return complain(:bad_input, place + e.message)
  }

  order: report.Order = if options.largest_first { :largest_first } else { :as_planned }
  var is_covered = false
  io.with_stdout(add => { is_covered = report.write(parsed, order, add) }) catch e {
    return complain(:lost_output, "the report is incomplete: {e}")
  }

  if is_covered { Exit.covered.code } else { Exit.not_covered.code }
}
