// Whole reports with --largest-first.
import server/scenarios
import ./tool { expect_largest_first, expect_report }

test "collisions are listed largest first only if that's asked for" with scenarios {
  plan = """
    array 3000
    writer a start 0 spacing 1 block 100 count 1
    writer b start 91 spacing 1 block 1909 count 1
    writer c start 1000 spacing 1 block 2000 count 1
    writer d start 90 spacing 1 block 10 count 1
    """

  expect_largest_first(plan, 1, """
    Array: 3,000 (3,000 cells)
    Workers: 4 writers, 0 readers

    Collisions: 4
      b and c share 1,000 cells, first at [1000]
      a and d share 10 cells, first at [90]
      a and b share 9 cells, first at [91]
      b and d share 9 cells, first at [91]

    Coverage: not full. Writers collide, which may hide gaps.
    """)

  expect_report(plan, 1, """
    Array: 3,000 (3,000 cells)
    Workers: 4 writers, 0 readers

    Collisions: 4
      a and b share 9 cells, first at [91]
      a and d share 10 cells, first at [90]
      b and c share 1,000 cells, first at [1000]
      b and d share 9 cells, first at [91]

    Coverage: not full. Writers collide, which may hide gaps.
    """)
}

test "collisions with equal counts keep the plan's order" with scenarios {
  plan = """
    array 12
    writer w grid 3 step 2 start 0 spacing 6 block 3 stop 12
    writer old start 2 spacing 6 block 2 count 2
    """

  expect_largest_first(plan, 1, """
    Array: 12 (12 cells)
    Workers: 4 writers, 0 readers

    Collisions: 5
      w[1] and old share 4 cells, first at [2]
      w[0] and w[1] share 2 cells, first at [2]
      w[0] and old share 2 cells, first at [2]
      w[1] and w[2] share 2 cells, first at [4]
      w[0] and w[2] share 1 cell, first at [6]

    Coverage: not full. Writers collide, which may hide gaps.
    """)
}

test "the collisions of two ragged grids are listed largest first" with scenarios {
  plan = """
    array 23
    writer w grid 2 step 2 start 0 spacing 4 block 2 stop 23
    writer v grid 3 step 3 start 0 spacing 9 block 3 stop 23
    """

  expect_largest_first(plan, 1, """
    Array: 23 (23 cells)
    Workers: 5 writers, 0 readers

    Collisions: 6
      w[0] and v[1] share 5 cells, first at [4]
      w[1] and v[0] share 5 cells, first at [2]
      w[0] and v[0] share 4 cells, first at [0]
      w[0] and v[2] share 3 cells, first at [8]
      w[1] and v[1] share 3 cells, first at [3]
      w[1] and v[2] share 3 cells, first at [6]

    Coverage: not full. Writers collide, which may hide gaps.
    """)
}

test "suppliers are listed largest first, and readers in the plan's order" with scenarios {
  plan = """
    array 4 10
    writer w grid 1 3 step 0 4 start 0 0 spacing 0 0 block 4 4 stop 4 10
    reader edge start 0 7 spacing 1 1 block 1 3 count 1 1
    reader band start 0 2 spacing 1 1 block 4 8 count 1 1
    """

  expect_largest_first(plan, 0, """
    Array: 4 x 10 (40 cells)
    Workers: 3 writers, 2 readers

    Collisions: none

    Reader edge: 3 cells
      w[0,2] supplies 2 cells, first at [0, 8]
      w[0,1] supplies 1 cell, first at [0, 7]

    Reader band: 32 cells
      w[0,1] supplies 16 cells, first at [0, 4]
      w[0,0] supplies 8 cells, first at [0, 2]
      w[0,2] supplies 8 cells, first at [0, 8]

    Coverage: full. Every cell has exactly one writer.
    """)
}

test "a reader's warning and gap follow its largest-first suppliers" with scenarios {
  plan = """
    array 10
    writer a start 0 spacing 1 block 2 count 1
    writer b start 1 spacing 1 block 3 count 1
    writer c start 4 spacing 1 block 5 count 1
    reader left start 0 spacing 1 block 9 count 1
    reader right start 3 spacing 1 block 7 count 1
    reader idle start 0 spacing 1 block 1 count 0
    """

  expect_largest_first(plan, 1, """
    Array: 10 (10 cells)
    Workers: 3 writers, 3 readers

    Collisions: 1
      a and b share 1 cell, first at [1]

    Reader left: 9 cells
      c supplies 5 cells, first at [4]
      b supplies 3 cells, first at [1]
      a supplies 2 cells, first at [0]
      Some of these writers collide, so their counts may overlap and hide gaps.

    Reader right: 7 cells
      c supplies 5 cells, first at [4]
      b supplies 1 cell, first at [3]
      No writer for 1 cell, such as [9].

    Reader idle: 0 cells

    Coverage: not full. Writers collide, which may hide gaps.
    """)
}

test "counts beyond 128 bits are compared exactly" with scenarios {
  most = Int.max_value()
  plan = """
    array {most} {most} {most}
    writer a start 0 0 0 spacing 1 1 1 block {most} {most} {most - 1} count 1 1 1
    writer b start 0 0 0 spacing 1 1 1 block {most} {most} {most} count 1 1 1
    writer c start 0 0 0 spacing 1 1 1 block {most} {most} {most} count 1 1 1
    reader r start 0 0 0 spacing 1 1 1 block {most} {most} {most} count 1 1 1
    """

  length = "9,223,372,036,854,775,807"
  whole = "784,637,716,923,335,095,224,261,902,710,254,454,442,933,591,094,742,482,943"
  less = "784,637,716,923,335,095,139,191,310,980,019,838,595,536,683,310,509,981,694"
  expect_largest_first(plan, 1, """
    Array: {length} x {length} x {length} ({whole} cells)
    Workers: 3 writers, 1 reader

    Collisions: 3
      b and c share {whole} cells, first at [0, 0, 0]
      a and b share {less} cells, first at [0, 0, 0]
      a and c share {less} cells, first at [0, 0, 0]

    Reader r: {whole} cells
      b supplies {whole} cells, first at [0, 0, 0]
      c supplies {whole} cells, first at [0, 0, 0]
      a supplies {less} cells, first at [0, 0, 0]
      Some of these writers collide, so their counts may overlap and hide gaps.

    Coverage: not full. Writers collide, which may hide gaps.
    """)
}
