// Whole reports on readers: their suppliers, their gaps and their warnings.
import server/scenarios
import ./tool { expect_largest_first, expect_report, halves, off_by_one }

test "each reader lists its writers, and readers never collide" with scenarios {
  readers = """
    reader top   start 0 0  spacing 1 1  block 5 8  count 1 1
    reader row   start 3 2  spacing 1 1  block 1 4  count 1 1
    reader idle  start 0 0  spacing 1 1  block 1 1  count 0 0
    """

  expect_report(halves + "\n" + readers, 0, """
    Array: 100 x 8 (800 cells)
    Workers: 2 writers, 3 readers

    Collisions: none

    Reader top: 40 cells
      even supplies 24 cells, first at [0, 0]
      odd supplies 16 cells, first at [1, 0]

    Reader row: 4 cells
      odd supplies 4 cells, first at [3, 2]

    Reader idle: 0 cells

    Coverage: full. Every cell has exactly one writer.
    """)
}

test "a reader's gaps are exact unless its own writers collide" with scenarios {
  readers = """
    reader all   start 0  spacing 1  block 13  count 1
    reader tail  start 7  spacing 1  block 6   count 1
    """

  expect_report("array 13\n{off_by_one}\n{readers}", 1, """
    Array: 13 (13 cells)
    Workers: 2 writers, 2 readers

    Collisions: 1
      low and high share 1 cell, first at [4]

    Reader all: 13 cells
      low supplies 5 cells, first at [0]
      high supplies 5 cells, first at [4]
      Some of these writers collide, so their counts may overlap and hide gaps.
      No writer for at least 3 cells, such as [9].

    Reader tail: 6 cells
      high supplies 2 cells, first at [7]
      No writer for 4 cells, such as [9].

    Coverage: not full. Writers collide. No writer for at least 3 cells, such as [9].
    """)
}

test "a reader is warned of writers that collide outside its selection" with scenarios {
  plan = "array 9\n{off_by_one}\nreader ends  start 0  spacing 8  block 1  count 2"
  expect_report(plan, 1, """
    Array: 9 (9 cells)
    Workers: 2 writers, 1 reader

    Collisions: 1
      low and high share 1 cell, first at [4]

    Reader ends: 2 cells
      low supplies 1 cell, first at [0]
      high supplies 1 cell, first at [8]
      Some of these writers collide, so their counts may overlap and hide gaps.

    Coverage: not full. Writers collide, which may hide gaps.
    """)
}

test "a reader isn't warned if its writers only collide with others" with scenarios {
  plan = """
    array 20
    writer a start 0 spacing 10 block 4 count 2
    writer b start 4 spacing 8 block 2 count 2
    writer old start 0 spacing 18 block 2 count 2
    writer c start 6 spacing 8 block 4 count 2
    reader ab start 2 spacing 1 block 4 count 1
    reader bc start 4 spacing 1 block 4 count 1
    reader c_old start 16 spacing 1 block 4 count 1
    """

  expect_report(plan, 1, """
    Array: 20 (20 cells)
    Workers: 4 writers, 3 readers

    Collisions: 2
      a and b share 2 cells, first at [12]
      a and old share 2 cells, first at [0]

    Reader ab: 4 cells
      a supplies 2 cells, first at [2]
      b supplies 2 cells, first at [4]
      Some of these writers collide, so their counts may overlap and hide gaps.

    Reader bc: 4 cells
      b supplies 2 cells, first at [4]
      c supplies 2 cells, first at [6]

    Reader c_old: 4 cells
      old supplies 2 cells, first at [18]
      c supplies 2 cells, first at [16]

    Coverage: not full. Writers collide, which may hide gaps.
    """)
}

test "readers aren't warned of leftover writers that they don't meet" with scenarios {
  plan = """
    array 4 10
    writer tile grid 2 1 step 2 0 start 0 0 spacing 1 1 block 2 10 count 1 1
    writer old grid 1 2 step 0 1 start 0 0 spacing 1 1 block 4 1 count 1 1
    reader slice grid 1 2 step 0 3 start 0 4 spacing 1 1 block 4 3 count 1 1
    """

  expect_report(plan, 1, """
    Array: 4 x 10 (40 cells)
    Workers: 4 writers, 2 readers

    Collisions: 4
      tile[0,0] and old[0,0] share 2 cells, first at [0, 0]
      tile[0,0] and old[0,1] share 2 cells, first at [0, 1]
      tile[1,0] and old[0,0] share 2 cells, first at [2, 0]
      tile[1,0] and old[0,1] share 2 cells, first at [2, 1]

    Reader slice[0,0]: 12 cells
      tile[0,0] supplies 6 cells, first at [0, 4]
      tile[1,0] supplies 6 cells, first at [2, 4]

    Reader slice[0,1]: 12 cells
      tile[0,0] supplies 6 cells, first at [0, 7]
      tile[1,0] supplies 6 cells, first at [2, 7]

    Coverage: not full. Writers collide, which may hide gaps.
    """)
}

test "readers aren't warned of leftover writers that come first in the plan" with scenarios {
  plan = """
    array 4 10
    writer old grid 1 2 step 0 1 start 0 0 spacing 1 1 block 4 1 count 1 1
    writer tile grid 2 1 step 2 0 start 0 0 spacing 1 1 block 2 10 count 1 1
    reader slice grid 1 2 step 0 3 start 0 4 spacing 1 1 block 4 3 count 1 1
    """

  expect_report(plan, 1, """
    Array: 4 x 10 (40 cells)
    Workers: 4 writers, 2 readers

    Collisions: 4
      old[0,0] and tile[0,0] share 2 cells, first at [0, 0]
      old[0,0] and tile[1,0] share 2 cells, first at [2, 0]
      old[0,1] and tile[0,0] share 2 cells, first at [0, 1]
      old[0,1] and tile[1,0] share 2 cells, first at [2, 1]

    Reader slice[0,0]: 12 cells
      tile[0,0] supplies 6 cells, first at [0, 4]
      tile[1,0] supplies 6 cells, first at [2, 4]

    Reader slice[0,1]: 12 cells
      tile[0,0] supplies 6 cells, first at [0, 7]
      tile[1,0] supplies 6 cells, first at [2, 7]

    Coverage: not full. Writers collide, which may hide gaps.
    """)
}

test "a reader of the whole array is the only one that's warned of leftovers" with scenarios {
  plan = """
    array 4 10
    writer tile grid 2 1 step 2 0 start 0 0 spacing 1 1 block 2 10 count 1 1
    writer old grid 1 2 step 0 1 start 0 0 spacing 1 1 block 4 1 count 1 1
    reader all start 0 0 spacing 1 1 block 4 10 count 1 1
    reader slice grid 1 2 step 0 3 start 0 4 spacing 1 1 block 4 3 count 1 1
    """

  report = """
    Array: 4 x 10 (40 cells)
    Workers: 4 writers, 3 readers

    Collisions: 4
      tile[0,0] and old[0,0] share 2 cells, first at [0, 0]
      tile[0,0] and old[0,1] share 2 cells, first at [0, 1]
      tile[1,0] and old[0,0] share 2 cells, first at [2, 0]
      tile[1,0] and old[0,1] share 2 cells, first at [2, 1]

    Reader all: 40 cells
      tile[0,0] supplies 20 cells, first at [0, 0]
      tile[1,0] supplies 20 cells, first at [2, 0]
      old[0,0] supplies 4 cells, first at [0, 0]
      old[0,1] supplies 4 cells, first at [0, 1]
      Some of these writers collide, so their counts may overlap and hide gaps.

    Reader slice[0,0]: 12 cells
      tile[0,0] supplies 6 cells, first at [0, 4]
      tile[1,0] supplies 6 cells, first at [2, 4]

    Reader slice[0,1]: 12 cells
      tile[0,0] supplies 6 cells, first at [0, 7]
      tile[1,0] supplies 6 cells, first at [2, 7]

    Coverage: not full. Writers collide, which may hide gaps.
    """

  expect_report(plan, 1, report)
  expect_largest_first(plan, 1, report)
}

test "blocks that overlap within one worker count each cell once" with scenarios {
  plan = """
    array 12
    writer a start 0 spacing 2 block 5 count 3
    writer b start 9 spacing 0 block 3 count 4
    reader r start 7 spacing 1 block 3 count 2
    """

  expect_report(plan, 0, """
    Array: 12 (12 cells)
    Workers: 2 writers, 1 reader

    Collisions: none

    Reader r: 4 cells
      a supplies 2 cells, first at [7]
      b supplies 2 cells, first at [9]

    Coverage: full. Every cell has exactly one writer.
    """)
}

test "a reader and a writer whose spacings drift apart" with scenarios {
  plan = """
    array 4000000000
    writer w start 5 spacing 1000003 block 400000 count 3000
    reader r start 77 spacing 999983 block 123456 count 3000
    """

  expect_report(plan, 1, """
    Array: 4,000,000,000 (4,000,000,000 cells)
    Workers: 1 writer, 1 reader

    Collisions: none

    Reader r: 370,368,000 cells
      w supplies 280,613,832 cells, first at [77]
      No writer for 89,754,168 cells, such as [4000009].

    Coverage: not full. No writer for 2,800,000,000 cells, such as [0].
    """)
}

test "a reader of the whole array has the array's collisions and gaps" with scenarios {
  plan = """
    array 13
    writer low start 0 spacing 1 block 5 count 1
    writer high start 4 spacing 1 block 5 count 1
    reader all start 0 spacing 1 block 13 count 1
    """

  expect_report(plan, 1, """
    Array: 13 (13 cells)
    Workers: 2 writers, 1 reader

    Collisions: 1
      low and high share 1 cell, first at [4]

    Reader all: 13 cells
      low supplies 5 cells, first at [0]
      high supplies 5 cells, first at [4]
      Some of these writers collide, so their counts may overlap and hide gaps.
      No writer for at least 3 cells, such as [9].

    Coverage: not full. Writers collide. No writer for at least 3 cells, such as [9].
    """)
}
