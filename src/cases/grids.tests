// Whole reports on plans with grids and stops.
import server/scenarios
import ./tool { expect_report }

test "a grid deals out an array with ragged edges" with scenarios {
  plan = """
    array 1000 1000
    writer w grid 2 3 step 64 64 start 0 0 spacing 128 192 block 64 64 stop 1000 1000
    reader corner start 900 900 spacing 1 1 block 100 100 count 1 1
    """

  expect_report(plan, 0, """
    Array: 1,000 x 1,000 (1,000,000 cells)
    Workers: 6 writers, 1 reader

    Collisions: none

    Reader corner: 10,000 cells
      w[0,0] supplies 2,400 cells, first at [900, 960]
      w[0,2] supplies 3,600 cells, first at [900, 900]
      w[1,0] supplies 1,600 cells, first at [960, 960]
      w[1,2] supplies 2,400 cells, first at [960, 900]

    Coverage: full. Every cell has exactly one writer.
    """)
}

test "a grid's last members may be cut short, or idle, and its readers are listed one by one"
    with scenarios {
  plan = """
    array 10
    writer w grid 5 step 3 start 0 spacing 1 block 3 count 1 stop 10
    reader w grid 4 step 4 start 0 spacing 0 block 4 stop 10
    """

  expect_report(plan, 0, """
    Array: 10 (10 cells)
    Workers: 5 writers, 4 readers

    Collisions: none

    Reader w[0]: 4 cells
      w[0] supplies 3 cells, first at [0]
      w[1] supplies 1 cell, first at [3]

    Reader w[1]: 4 cells
      w[1] supplies 2 cells, first at [4]
      w[2] supplies 2 cells, first at [6]

    Reader w[2]: 2 cells
      w[2] supplies 1 cell, first at [8]
      w[3] supplies 1 cell, first at [9]

    Reader w[3]: 0 cells

    Coverage: full. Every cell has exactly one writer.
    """)
}

test "a grid's members collide with each other, and with their neighbours in the plan"
    with scenarios {
  plan = """
    array 4 7
    writer head start 0 0 spacing 1 1 block 1 7 count 1 1
    writer w grid 2 2 step 2 3 start 0 0 spacing 1 1 block 2 4 count 1 1
    writer tail start 3 6 spacing 1 1 block 1 1 count 1 1
    """

  expect_report(plan, 1, """
    Array: 4 x 7 (28 cells)
    Workers: 6 writers, 0 readers

    Collisions: 5
      head and w[0,0] share 4 cells, first at [0, 0]
      head and w[0,1] share 4 cells, first at [0, 3]
      w[0,0] and w[0,1] share 2 cells, first at [0, 3]
      w[1,0] and w[1,1] share 2 cells, first at [2, 3]
      w[1,1] and tail share 1 cell, first at [3, 6]

    Coverage: not full. Writers collide, which may hide gaps.
    """)
}

test "stops and counts both apply, and spare members may start above 2^63" with scenarios {
  plan = """
    array 10
    writer a start 0 spacing 4 block 2 stop 12
    writer b start 2 spacing 4 block 2 count 9223372036854775807 stop 7
    writer spare grid 3 step 9223372036854775807 start 9223372036854775807 spacing 1 block 1 stop 10
    reader r start 1 spacing 2 block 3 stop 8
    """

  expect_report(plan, 1, """
    Array: 10 (10 cells)
    Workers: 5 writers, 1 reader

    Collisions: none

    Reader r: 7 cells
      a supplies 3 cells, first at [1]
      b supplies 3 cells, first at [2]
      No writer for 1 cell, such as [7].

    Coverage: not full. No writer for 1 cell, such as [7].
    """)
}

test "a grid and a stop work on the longest axis" with scenarios {
  plan = """
    array 9223372036854775807
    writer w stop 9223372036854775807 block 1000 spacing 3000 start 0 step 1000 grid 3
    reader all start 0 spacing 1 block 1 stop 9223372036854775807
    """

  expect_report(plan, 0, """
    Array: 9,223,372,036,854,775,807 (9,223,372,036,854,775,807 cells)
    Workers: 3 writers, 1 reader

    Collisions: none

    Reader all: 9,223,372,036,854,775,807 cells
      w[0] supplies 3,074,457,345,618,259,000 cells, first at [0]
      w[1] supplies 3,074,457,345,618,258,807 cells, first at [1000]
      w[2] supplies 3,074,457,345,618,258,000 cells, first at [2000]

    Coverage: full. Every cell has exactly one writer.
    """)
}
