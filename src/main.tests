// These tests run the real main on a simulated machine.
import server/scenarios { CommandResult, run_command }

const halves = """
  array 100 8
  writer even  start 0 0  spacing 2 1  block 1 8  count 50 1
  writer odd   start 1 0  spacing 2 1  block 1 8  count 50 1
  """

fn with_tool(scene: fn()) {
  scenarios.run(main, autostart: false, files: [("halves", halves)], scene)
}

fn expect_report(input: Str, exit_code: Int, report: Str) {
  with_tool(() => {
    expect run_command("", input: input) == CommandResult { exit_code, stdout: report + "\n" }
  })
}

test "writers that fill the array between them" with scenarios {
  expect_report(halves, 0, """
    Array: 100 x 8 (800 cells)
    Workers: 2 writers, 0 readers

    Collisions: none

    Coverage: full. Every cell has exactly one writer.
    """)
}

test "each colliding pair is shown with its count and a cell" with scenarios {
  plan = halves + "\nwriter stray  start 7 5  spacing 3 1  block 1 1  count 3 1"
  expect_report(plan, 1, """
    Array: 100 x 8 (800 cells)
    Workers: 3 writers, 0 readers

    Collisions: 2
      even and stray share 1 cell, first at [10, 5]
      odd and stray share 2 cells, first at [7, 5]

    Coverage: not full. Writers collide, which may hide gaps.
    """)
}

test "writers that all collide are listed pair by pair, after the total" with scenarios {
  plan = """
    array 12
    writer w0 start 0 spacing 4 block 1 count 3
    writer w1 start 0 spacing 4 block 1 count 3
    writer w2 start 0 spacing 4 block 1 count 3
    writer w3 start 0 spacing 4 block 1 count 3
    reader head start 0 spacing 1 block 2 count 1
    """

  expect_report(plan, 1, """
    Array: 12 (12 cells)
    Workers: 4 writers, 1 reader

    Collisions: 6
      w0 and w1 share 3 cells, first at [0]
      w0 and w2 share 3 cells, first at [0]
      w0 and w3 share 3 cells, first at [0]
      w1 and w2 share 3 cells, first at [0]
      w1 and w3 share 3 cells, first at [0]
      w2 and w3 share 3 cells, first at [0]

    Reader head: 2 cells
      w0 supplies 1 cell, first at [0]
      w1 supplies 1 cell, first at [0]
      w2 supplies 1 cell, first at [0]
      w3 supplies 1 cell, first at [0]
      Some of these writers collide, so their counts may overlap and hide gaps.

    Coverage: not full. Writers collide, which may hide gaps.
    """)
}

test "disjoint writers that leave gaps" with scenarios {
  expect_report("array 12\nwriter a  start 0  spacing 4  block 3  count 3", 1, """
    Array: 12 (12 cells)
    Workers: 1 writer, 0 readers

    Collisions: none

    Coverage: not full. No writer for 3 cells, such as [3].
    """)
}

test "an array with no cells is fully covered" with scenarios {
  expect_report("array 7 0\nwriter idle  start 0 5  spacing 1 1  block 7 0  count 1 1", 0, """
    Array: 7 x 0 (0 cells)
    Workers: 1 writer, 0 readers

    Collisions: none

    Coverage: full. Every cell has exactly one writer.
    """)
}

test "an idle writer may start outside the array" with scenarios {
  plan = """
    array 10 10
    writer all start 0 0 spacing 1 1 block 10 10 count 1 1
    writer idle start 0 50 spacing 1 1 block 1 1 count 0 1
    """

  expect_report(plan, 0, """
    Array: 10 x 10 (100 cells)
    Workers: 2 writers, 0 readers

    Collisions: none

    Coverage: full. Every cell has exactly one writer.
    """)
}

test "idle workers are counted, and share no cells" with scenarios {
  most = Int.max_value()
  plan = """
    array 4 6
    writer spare start {most} 0 spacing {most} 1 block {most} 0 count {most} 3
    writer top start 0 0 spacing 1 1 block 3 6 count 1 1
    reader none start 9 2 spacing 2 1 block 1 1 count 5 0
    reader column start 0 5 spacing 1 1 block 4 1 count 1 1
    """

  expect_report(plan, 1, """
    Array: 4 x 6 (24 cells)
    Workers: 2 writers, 2 readers

    Collisions: none

    Reader none: 0 cells

    Reader column: 4 cells
      top supplies 3 cells, first at [0, 5]
      No writer for 1 cell, such as [3, 5].

    Coverage: not full. No writer for 6 cells, such as [3, 0].
    """)
}

test "an idle writer fits an array with no cells" with scenarios {
  plan = """
    array 0 5
    writer idle start 0 0 spacing 1 1 block 1 5 count 1 0
    """

  expect_report(plan, 0, """
    Array: 0 x 5 (0 cells)
    Workers: 1 writer, 0 readers

    Collisions: none

    Coverage: full. Every cell has exactly one writer.
    """)
}

test "a reader is warned of writers that collide outside its selection" with scenarios {
  plan = "array 9\n{off_by_one}\nreader ends  start 0  spacing 8  block 1  count 2"
  expect_report(plan, 1, """
    Array: 9 (9 cells)
    Workers: 2 writers, 1 reader

    Collisions: 1
      low and high share 1 cell, first at [4]

    Reader ends: 2 cells
      low supplies 1 cell, first at [0]
      high supplies 1 cell, first at [8]
      Some of these writers collide, so their counts may overlap and hide gaps.

    Coverage: not full. Writers collide, which may hide gaps.
    """)
}

const off_by_one = """
  writer low   start 0  spacing 1  block 5  count 1
  writer high  start 4  spacing 1  block 5  count 1
  """

test "counts that add up to the array's size aren't enough" with scenarios {
  expect_report("array 10\n" + off_by_one, 1, """
    Array: 10 (10 cells)
    Workers: 2 writers, 0 readers

    Collisions: 1
      low and high share 1 cell, first at [4]

    Coverage: not full. Writers collide, which may hide gaps.
    """)
}

test "writers that collide and also fall short" with scenarios {
  expect_report("array 13\n" + off_by_one, 1, """
    Array: 13 (13 cells)
    Workers: 2 writers, 0 readers

    Collisions: 1
      low and high share 1 cell, first at [4]

    Coverage: not full. Writers collide. No writer for at least 3 cells, such as [9].
    """)
}

test "each reader lists its writers, and readers never collide" with scenarios {
  readers = """
    reader top   start 0 0  spacing 1 1  block 5 8  count 1 1
    reader row   start 3 2  spacing 1 1  block 1 4  count 1 1
    reader idle  start 0 0  spacing 1 1  block 1 1  count 0 0
    """

  expect_report(halves + "\n" + readers, 0, """
    Array: 100 x 8 (800 cells)
    Workers: 2 writers, 3 readers

    Collisions: none

    Reader top: 40 cells
      even supplies 24 cells, first at [0, 0]
      odd supplies 16 cells, first at [1, 0]

    Reader row: 4 cells
      odd supplies 4 cells, first at [3, 2]

    Reader idle: 0 cells

    Coverage: full. Every cell has exactly one writer.
    """)
}

test "a reader's gaps are exact unless its own writers collide" with scenarios {
  readers = """
    reader all   start 0  spacing 1  block 13  count 1
    reader tail  start 7  spacing 1  block 6   count 1
    """

  expect_report("array 13\n{off_by_one}\n{readers}", 1, """
    Array: 13 (13 cells)
    Workers: 2 writers, 2 readers

    Collisions: 1
      low and high share 1 cell, first at [4]

    Reader all: 13 cells
      low supplies 5 cells, first at [0]
      high supplies 5 cells, first at [4]
      Some of these writers collide, so their counts may overlap and hide gaps.
      No writer for at least 3 cells, such as [9].

    Reader tail: 6 cells
      high supplies 2 cells, first at [7]
      No writer for 4 cells, such as [9].

    Coverage: not full. Writers collide. No writer for at least 3 cells, such as [9].
    """)
}

test "a grid deals out an array with ragged edges" with scenarios {
  plan = """
    array 1000 1000
    writer w grid 2 3 step 64 64 start 0 0 spacing 128 192 block 64 64 stop 1000 1000
    reader corner start 900 900 spacing 1 1 block 100 100 count 1 1
    """

  expect_report(plan, 0, """
    Array: 1,000 x 1,000 (1,000,000 cells)
    Workers: 6 writers, 1 reader

    Collisions: none

    Reader corner: 10,000 cells
      w[0,0] supplies 2,400 cells, first at [900, 960]
      w[0,2] supplies 3,600 cells, first at [900, 900]
      w[1,0] supplies 1,600 cells, first at [960, 960]
      w[1,2] supplies 2,400 cells, first at [960, 900]

    Coverage: full. Every cell has exactly one writer.
    """)
}

test "a grid's last members may be cut short, or idle, and its readers are listed one by one"
    with scenarios {
  plan = """
    array 10
    writer w grid 5 step 3 start 0 spacing 1 block 3 count 1 stop 10
    reader w grid 4 step 4 start 0 spacing 0 block 4 stop 10
    """

  expect_report(plan, 0, """
    Array: 10 (10 cells)
    Workers: 5 writers, 4 readers

    Collisions: none

    Reader w[0]: 4 cells
      w[0] supplies 3 cells, first at [0]
      w[1] supplies 1 cell, first at [3]

    Reader w[1]: 4 cells
      w[1] supplies 2 cells, first at [4]
      w[2] supplies 2 cells, first at [6]

    Reader w[2]: 2 cells
      w[2] supplies 1 cell, first at [8]
      w[3] supplies 1 cell, first at [9]

    Reader w[3]: 0 cells

    Coverage: full. Every cell has exactly one writer.
    """)
}

test "a grid's members collide with each other, and with their neighbours in the plan"
    with scenarios {
  plan = """
    array 4 7
    writer head start 0 0 spacing 1 1 block 1 7 count 1 1
    writer w grid 2 2 step 2 3 start 0 0 spacing 1 1 block 2 4 count 1 1
    writer tail start 3 6 spacing 1 1 block 1 1 count 1 1
    """

  expect_report(plan, 1, """
    Array: 4 x 7 (28 cells)
    Workers: 6 writers, 0 readers

    Collisions: 5
      head and w[0,0] share 4 cells, first at [0, 0]
      head and w[0,1] share 4 cells, first at [0, 3]
      w[0,0] and w[0,1] share 2 cells, first at [0, 3]
      w[1,0] and w[1,1] share 2 cells, first at [2, 3]
      w[1,1] and tail share 1 cell, first at [3, 6]

    Coverage: not full. Writers collide, which may hide gaps.
    """)
}

test "stops and counts both apply, and spare members may start above 2^63" with scenarios {
  plan = """
    array 10
    writer a start 0 spacing 4 block 2 stop 12
    writer b start 2 spacing 4 block 2 count 9223372036854775807 stop 7
    writer spare grid 3 step 9223372036854775807 start 9223372036854775807 spacing 1 block 1 stop 10
    reader r start 1 spacing 2 block 3 stop 8
    """

  expect_report(plan, 1, """
    Array: 10 (10 cells)
    Workers: 5 writers, 1 reader

    Collisions: none

    Reader r: 7 cells
      a supplies 3 cells, first at [1]
      b supplies 3 cells, first at [2]
      No writer for 1 cell, such as [7].

    Coverage: not full. No writer for 1 cell, such as [7].
    """)
}

test "a grid and a stop work on the longest axis" with scenarios {
  plan = """
    array 9223372036854775807
    writer w stop 9223372036854775807 block 1000 spacing 3000 start 0 step 1000 grid 3
    reader all start 0 spacing 1 block 1 stop 9223372036854775807
    """

  expect_report(plan, 0, """
    Array: 9,223,372,036,854,775,807 (9,223,372,036,854,775,807 cells)
    Workers: 3 writers, 1 reader

    Collisions: none

    Reader all: 9,223,372,036,854,775,807 cells
      w[0] supplies 3,074,457,345,618,259,000 cells, first at [0]
      w[1] supplies 3,074,457,345,618,258,807 cells, first at [1000]
      w[2] supplies 3,074,457,345,618,258,000 cells, first at [2000]

    Coverage: full. Every cell has exactly one writer.
    """)
}

// The option may stand on either side of the plan's name, and works with standard input.
fn expect_largest_first(plan: Str, exit_code: Int, report: Str) {
  expected = CommandResult { exit_code, stdout: report + "\n" }
  with_tool(() => {
    scenarios.write_file("job.plan", plan)
    expect run_command("--largest-first job.plan") == expected
    expect run_command("job.plan --largest-first") == expected
    expect run_command("--largest-first", input: plan) == expected
    expect run_command("--largest-first -", input: plan) == expected
    expect run_command("- --largest-first", input: plan) == expected
  })
}

test "collisions are listed largest first only if that's asked for" with scenarios {
  plan = """
    array 3000
    writer a start 0 spacing 1 block 100 count 1
    writer b start 91 spacing 1 block 1909 count 1
    writer c start 1000 spacing 1 block 2000 count 1
    writer d start 90 spacing 1 block 10 count 1
    """

  expect_largest_first(plan, 1, """
    Array: 3,000 (3,000 cells)
    Workers: 4 writers, 0 readers

    Collisions: 4
      b and c share 1,000 cells, first at [1000]
      a and d share 10 cells, first at [90]
      a and b share 9 cells, first at [91]
      b and d share 9 cells, first at [91]

    Coverage: not full. Writers collide, which may hide gaps.
    """)

  expect_report(plan, 1, """
    Array: 3,000 (3,000 cells)
    Workers: 4 writers, 0 readers

    Collisions: 4
      a and b share 9 cells, first at [91]
      a and d share 10 cells, first at [90]
      b and c share 1,000 cells, first at [1000]
      b and d share 9 cells, first at [91]

    Coverage: not full. Writers collide, which may hide gaps.
    """)
}

test "collisions with equal counts keep the plan's order" with scenarios {
  plan = """
    array 12
    writer w grid 3 step 2 start 0 spacing 6 block 3 stop 12
    writer old start 2 spacing 6 block 2 count 2
    """

  expect_largest_first(plan, 1, """
    Array: 12 (12 cells)
    Workers: 4 writers, 0 readers

    Collisions: 5
      w[1] and old share 4 cells, first at [2]
      w[0] and w[1] share 2 cells, first at [2]
      w[0] and old share 2 cells, first at [2]
      w[1] and w[2] share 2 cells, first at [4]
      w[0] and w[2] share 1 cell, first at [6]

    Coverage: not full. Writers collide, which may hide gaps.
    """)
}

test "suppliers are listed largest first, and readers in the plan's order" with scenarios {
  plan = """
    array 4 10
    writer w grid 1 3 step 0 4 start 0 0 spacing 0 0 block 4 4 stop 4 10
    reader edge start 0 7 spacing 1 1 block 1 3 count 1 1
    reader band start 0 2 spacing 1 1 block 4 8 count 1 1
    """

  expect_largest_first(plan, 0, """
    Array: 4 x 10 (40 cells)
    Workers: 3 writers, 2 readers

    Collisions: none

    Reader edge: 3 cells
      w[0,2] supplies 2 cells, first at [0, 8]
      w[0,1] supplies 1 cell, first at [0, 7]

    Reader band: 32 cells
      w[0,1] supplies 16 cells, first at [0, 4]
      w[0,0] supplies 8 cells, first at [0, 2]
      w[0,2] supplies 8 cells, first at [0, 8]

    Coverage: full. Every cell has exactly one writer.
    """)
}

test "a reader's warning and gap follow its largest-first suppliers" with scenarios {
  plan = """
    array 10
    writer a start 0 spacing 1 block 2 count 1
    writer b start 1 spacing 1 block 3 count 1
    writer c start 4 spacing 1 block 5 count 1
    reader left start 0 spacing 1 block 9 count 1
    reader right start 3 spacing 1 block 7 count 1
    reader idle start 0 spacing 1 block 1 count 0
    """

  expect_largest_first(plan, 1, """
    Array: 10 (10 cells)
    Workers: 3 writers, 3 readers

    Collisions: 1
      a and b share 1 cell, first at [1]

    Reader left: 9 cells
      c supplies 5 cells, first at [4]
      b supplies 3 cells, first at [1]
      a supplies 2 cells, first at [0]
      Some of these writers collide, so their counts may overlap and hide gaps.

    Reader right: 7 cells
      c supplies 5 cells, first at [4]
      b supplies 1 cell, first at [3]
      No writer for 1 cell, such as [9].

    Reader idle: 0 cells

    Coverage: not full. Writers collide, which may hide gaps.
    """)
}

test "counts beyond 128 bits are compared exactly" with scenarios {
  most = Int.max_value()
  plan = """
    array {most} {most} {most}
    writer a start 0 0 0 spacing 1 1 1 block {most} {most} {most - 1} count 1 1 1
    writer b start 0 0 0 spacing 1 1 1 block {most} {most} {most} count 1 1 1
    writer c start 0 0 0 spacing 1 1 1 block {most} {most} {most} count 1 1 1
    reader r start 0 0 0 spacing 1 1 1 block {most} {most} {most} count 1 1 1
    """

  length = "9,223,372,036,854,775,807"
  whole = "784,637,716,923,335,095,224,261,902,710,254,454,442,933,591,094,742,482,943"
  less = "784,637,716,923,335,095,139,191,310,980,019,838,595,536,683,310,509,981,694"
  expect_largest_first(plan, 1, """
    Array: {length} x {length} x {length} ({whole} cells)
    Workers: 3 writers, 1 reader

    Collisions: 3
      b and c share {whole} cells, first at [0, 0, 0]
      a and b share {less} cells, first at [0, 0, 0]
      a and c share {less} cells, first at [0, 0, 0]

    Reader r: {whole} cells
      b supplies {whole} cells, first at [0, 0, 0]
      c supplies {whole} cells, first at [0, 0, 0]
      a supplies {less} cells, first at [0, 0, 0]
      Some of these writers collide, so their counts may overlap and hide gaps.

    Coverage: not full. Writers collide, which may hide gaps.
    """)
}

test "readers aren't warned of leftover writers that they don't meet" with scenarios {
  plan = """
    array 4 10
    writer tile grid 2 1 step 2 0 start 0 0 spacing 1 1 block 2 10 count 1 1
    writer old grid 1 2 step 0 1 start 0 0 spacing 1 1 block 4 1 count 1 1
    reader slice grid 1 2 step 0 3 start 0 4 spacing 1 1 block 4 3 count 1 1
    """

  expect_report(plan, 1, """
    Array: 4 x 10 (40 cells)
    Workers: 4 writers, 2 readers

    Collisions: 4
      tile[0,0] and old[0,0] share 2 cells, first at [0, 0]
      tile[0,0] and old[0,1] share 2 cells, first at [0, 1]
      tile[1,0] and old[0,0] share 2 cells, first at [2, 0]
      tile[1,0] and old[0,1] share 2 cells, first at [2, 1]

    Reader slice[0,0]: 12 cells
      tile[0,0] supplies 6 cells, first at [0, 4]
      tile[1,0] supplies 6 cells, first at [2, 4]

    Reader slice[0,1]: 12 cells
      tile[0,0] supplies 6 cells, first at [0, 7]
      tile[1,0] supplies 6 cells, first at [2, 7]

    Coverage: not full. Writers collide, which may hide gaps.
    """)
}

test "nor are they warned if the leftover writers come first" with scenarios {
  plan = """
    array 4 10
    writer old grid 1 2 step 0 1 start 0 0 spacing 1 1 block 4 1 count 1 1
    writer tile grid 2 1 step 2 0 start 0 0 spacing 1 1 block 2 10 count 1 1
    reader slice grid 1 2 step 0 3 start 0 4 spacing 1 1 block 4 3 count 1 1
    """

  expect_report(plan, 1, """
    Array: 4 x 10 (40 cells)
    Workers: 4 writers, 2 readers

    Collisions: 4
      old[0,0] and tile[0,0] share 2 cells, first at [0, 0]
      old[0,0] and tile[1,0] share 2 cells, first at [2, 0]
      old[0,1] and tile[0,0] share 2 cells, first at [0, 1]
      old[0,1] and tile[1,0] share 2 cells, first at [2, 1]

    Reader slice[0,0]: 12 cells
      tile[0,0] supplies 6 cells, first at [0, 4]
      tile[1,0] supplies 6 cells, first at [2, 4]

    Reader slice[0,1]: 12 cells
      tile[0,0] supplies 6 cells, first at [0, 7]
      tile[1,0] supplies 6 cells, first at [2, 7]

    Coverage: not full. Writers collide, which may hide gaps.
    """)
}

test "a reader of the whole array is the only one that's warned of leftovers" with scenarios {
  plan = """
    array 4 10
    writer tile grid 2 1 step 2 0 start 0 0 spacing 1 1 block 2 10 count 1 1
    writer old grid 1 2 step 0 1 start 0 0 spacing 1 1 block 4 1 count 1 1
    reader all start 0 0 spacing 1 1 block 4 10 count 1 1
    reader slice grid 1 2 step 0 3 start 0 4 spacing 1 1 block 4 3 count 1 1
    """

  report = """
    Array: 4 x 10 (40 cells)
    Workers: 4 writers, 3 readers

    Collisions: 4
      tile[0,0] and old[0,0] share 2 cells, first at [0, 0]
      tile[0,0] and old[0,1] share 2 cells, first at [0, 1]
      tile[1,0] and old[0,0] share 2 cells, first at [2, 0]
      tile[1,0] and old[0,1] share 2 cells, first at [2, 1]

    Reader all: 40 cells
      tile[0,0] supplies 20 cells, first at [0, 0]
      tile[1,0] supplies 20 cells, first at [2, 0]
      old[0,0] supplies 4 cells, first at [0, 0]
      old[0,1] supplies 4 cells, first at [0, 1]
      Some of these writers collide, so their counts may overlap and hide gaps.

    Reader slice[0,0]: 12 cells
      tile[0,0] supplies 6 cells, first at [0, 4]
      tile[1,0] supplies 6 cells, first at [2, 4]

    Reader slice[0,1]: 12 cells
      tile[0,0] supplies 6 cells, first at [0, 7]
      tile[1,0] supplies 6 cells, first at [2, 7]

    Coverage: not full. Writers collide, which may hide gaps.
    """

  expect_report(plan, 1, report)
  expect_largest_first(plan, 1, report)
}

test "a reader isn't warned if its writers only collide with others" with scenarios {
  plan = """
    array 20
    writer a start 0 spacing 10 block 4 count 2
    writer b start 4 spacing 8 block 2 count 2
    writer old start 0 spacing 18 block 2 count 2
    writer c start 6 spacing 8 block 4 count 2
    reader ab start 2 spacing 1 block 4 count 1
    reader bc start 4 spacing 1 block 4 count 1
    reader c_old start 16 spacing 1 block 4 count 1
    """

  expect_report(plan, 1, """
    Array: 20 (20 cells)
    Workers: 4 writers, 3 readers

    Collisions: 2
      a and b share 2 cells, first at [12]
      a and old share 2 cells, first at [0]

    Reader ab: 4 cells
      a supplies 2 cells, first at [2]
      b supplies 2 cells, first at [4]
      Some of these writers collide, so their counts may overlap and hide gaps.

    Reader bc: 4 cells
      b supplies 2 cells, first at [4]
      c supplies 2 cells, first at [6]

    Reader c_old: 4 cells
      old supplies 2 cells, first at [18]
      c supplies 2 cells, first at [16]

    Coverage: not full. Writers collide, which may hide gaps.
    """)
}

test "the collisions of two ragged grids are listed largest first" with scenarios {
  plan = """
    array 23
    writer w grid 2 step 2 start 0 spacing 4 block 2 stop 23
    writer v grid 3 step 3 start 0 spacing 9 block 3 stop 23
    """

  expect_largest_first(plan, 1, """
    Array: 23 (23 cells)
    Workers: 5 writers, 0 readers

    Collisions: 6
      w[0] and v[1] share 5 cells, first at [4]
      w[1] and v[0] share 5 cells, first at [2]
      w[0] and v[0] share 4 cells, first at [0]
      w[0] and v[2] share 3 cells, first at [8]
      w[1] and v[1] share 3 cells, first at [3]
      w[1] and v[2] share 3 cells, first at [6]

    Coverage: not full. Writers collide, which may hide gaps.
    """)
}

test "a plan is refused in the same way with --largest-first" with scenarios {
  plan = """
    array 10
    writer a start 0 spacing 1 block 4 count 1
    writer b start 3 spacing 1 block 8 count 1
    """

  expect_refusal(plan, "line 3: the selection reaches position 10 on axis 0, whose length is 10")
}

fn expect_refusal(input: Str, message: Str) {
  expected = CommandResult { exit_code: 2, stderr: "slices: {message}\n" }
  with_tool(() => {
    expect run_command("", input: input) == expected
    expect run_command("--largest-first", input: input) == expected
  })
}

test "the first member that reaches outside the array is named" with scenarios {
  plan = """
    array 10
    writer w grid 5 step 3 start 0 spacing 1 block 3 count 1
    """

  expect_refusal(
    plan,
    "line 2: the selection of w[3] reaches position 11 on axis 0, whose length is 10",
  )
}

test "a member can't take another writer's name" with scenarios {
  plan = """
    array 4 4
    writer w[1,0] start 0 0 spacing 1 1 block 1 1 count 1 1
    writer w grid 2 2 step 2 2 start 0 0 spacing 1 1 block 2 2 count 1 1
    """

  expect_refusal(plan, `line 3: there's already a writer named "w[1,0]"`)
}

test "a grid of 2^64 members is refused" with scenarios {
  plan = """
    array 4 4
    reader r grid 4294967296 4294967296 step 0 0 start 0 0 spacing 1 1 block 1 1 count 1 1
    """

  expect_refusal(plan, "line 2: a plan's grids may have at most 1,000,000 members in all")
}

test "a plan is read from a file or from standard input" with scenarios {
  with_tool(() => {
    expect run_command("halves") == run_command("", input: halves)
    expect run_command("halves") == run_command("-", input: halves)
  })
}

test "the help's ragged example is fully covered" with scenarios {
  with_tool(() => {
    help = run_command("--help").stdout
    example = help.cut_text("ragged edges:\n\n").1 else panic("there's no example in: {help}")
    expect run_command("", input: example.lines()[..2].join("\n")).exit_code == 0
  })
}

test "the help explains --largest-first" with scenarios {
  with_tool(() => {
    expect run_command("--help").stdout.contains("--largest-first  list the largest collisions")
  })
}

test "a wrong command line exits with 2, and gives no verdict" with scenarios {
  arguments = each("--bad", "halves halves", "halves --largest-first halves")
  with_tool(() => {
    outcome = run_command(arguments, input: halves)
    expect outcome.exit_code == 2 and outcome.stdout == ""
  })
}

test "a plan that can't be read exits with 2, and prints no report" with scenarios {
  with_tool(() => {
    expect run_command("x")
      == CommandResult { exit_code: 2, stderr: "slices: \"x\": no such file or folder\n" }
    expect run_command("", input: "")
      == CommandResult { exit_code: 2, stderr: "slices: the plan has no array line\n" }
    expect run_command("", input: "array 5\nwriter a start 0")
      == CommandResult { exit_code: 2, stderr: "slices: line 2: spacing is missing\n" }
  })
}
