// Whole reports on writers: their collisions, their gaps and the verdict.
import server/scenarios
import ./tool { expect_report, halves, off_by_one }

test "writers that fill the array between them" with scenarios {
  expect_report(halves, 0, """
    Array: 100 x 8 (800 cells)
    Workers: 2 writers, 0 readers

    Collisions: none

    Coverage: full. Every cell has exactly one writer.
    """)
}

test "an array with no cells is fully covered" with scenarios {
  expect_report("array 7 0\nwriter idle  start 0 5  spacing 1 1  block 7 0  count 1 1", 0, """
    Array: 7 x 0 (0 cells)
    Workers: 1 writer, 0 readers

    Collisions: none

    Coverage: full. Every cell has exactly one writer.
    """)
}

test "disjoint writers that leave gaps" with scenarios {
  expect_report("array 12\nwriter a  start 0  spacing 4  block 3  count 3", 1, """
    Array: 12 (12 cells)
    Workers: 1 writer, 0 readers

    Collisions: none

    Coverage: not full. No writer for 3 cells, such as [3].
    """)
}

test "each colliding pair is shown with its count and a cell" with scenarios {
  plan = halves + "\nwriter stray  start 7 5  spacing 3 1  block 1 1  count 3 1"
  expect_report(plan, 1, """
    Array: 100 x 8 (800 cells)
    Workers: 3 writers, 0 readers

    Collisions: 2
      even and stray share 1 cell, first at [10, 5]
      odd and stray share 2 cells, first at [7, 5]

    Coverage: not full. Writers collide, which may hide gaps.
    """)
}

test "writers that all collide are listed pair by pair, after the total" with scenarios {
  plan = """
    array 12
    writer w0 start 0 spacing 4 block 1 count 3
    writer w1 start 0 spacing 4 block 1 count 3
    writer w2 start 0 spacing 4 block 1 count 3
    writer w3 start 0 spacing 4 block 1 count 3
    reader head start 0 spacing 1 block 2 count 1
    """

  expect_report(plan, 1, """
    Array: 12 (12 cells)
    Workers: 4 writers, 1 reader

    Collisions: 6
      w0 and w1 share 3 cells, first at [0]
      w0 and w2 share 3 cells, first at [0]
      w0 and w3 share 3 cells, first at [0]
      w1 and w2 share 3 cells, first at [0]
      w1 and w3 share 3 cells, first at [0]
      w2 and w3 share 3 cells, first at [0]

    Reader head: 2 cells
      w0 supplies 1 cell, first at [0]
      w1 supplies 1 cell, first at [0]
      w2 supplies 1 cell, first at [0]
      w3 supplies 1 cell, first at [0]
      Some of these writers collide, so their counts may overlap and hide gaps.

    Coverage: not full. Writers collide, which may hide gaps.
    """)
}

test "counts that add up to the array's size aren't enough" with scenarios {
  expect_report("array 10\n" + off_by_one, 1, """
    Array: 10 (10 cells)
    Workers: 2 writers, 0 readers

    Collisions: 1
      low and high share 1 cell, first at [4]

    Coverage: not full. Writers collide, which may hide gaps.
    """)
}

test "writers that collide and also fall short" with scenarios {
  expect_report("array 13\n" + off_by_one, 1, """
    Array: 13 (13 cells)
    Workers: 2 writers, 0 readers

    Collisions: 1
      low and high share 1 cell, first at [4]

    Coverage: not full. Writers collide. No writer for at least 3 cells, such as [9].
    """)
}

test "an idle writer may start outside the array" with scenarios {
  plan = """
    array 10 10
    writer all start 0 0 spacing 1 1 block 10 10 count 1 1
    writer idle start 0 50 spacing 1 1 block 1 1 count 0 1
    """

  expect_report(plan, 0, """
    Array: 10 x 10 (100 cells)
    Workers: 2 writers, 0 readers

    Collisions: none

    Coverage: full. Every cell has exactly one writer.
    """)
}

test "an idle writer fits an array with no cells" with scenarios {
  plan = """
    array 0 5
    writer idle start 0 0 spacing 1 1 block 1 5 count 1 0
    """

  expect_report(plan, 0, """
    Array: 0 x 5 (0 cells)
    Workers: 1 writer, 0 readers

    Collisions: none

    Coverage: full. Every cell has exactly one writer.
    """)
}

test "idle workers are counted, and share no cells" with scenarios {
  most = Int.max_value()
  plan = """
    array 4 6
    writer spare start {most} 0 spacing {most} 1 block {most} 0 count {most} 3
    writer top start 0 0 spacing 1 1 block 3 6 count 1 1
    reader none start 9 2 spacing 2 1 block 1 1 count 5 0
    reader column start 0 5 spacing 1 1 block 4 1 count 1 1
    """

  expect_report(plan, 1, """
    Array: 4 x 6 (24 cells)
    Workers: 2 writers, 2 readers

    Collisions: none

    Reader none: 0 cells

    Reader column: 4 cells
      top supplies 3 cells, first at [0, 5]
      No writer for 1 cell, such as [3, 5].

    Coverage: not full. No writer for 6 cells, such as [3, 0].
    """)
}
