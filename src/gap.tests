fn gap_in(input: Str) -> Cell {
  parsed = plan.parse(input) catch _ { panic("the test's plan is valid") }
  target = selection.whole(parsed.shape)
  find(target, parsed.writers)
}

test "with no writers, the first cell is a gap" { expect gap_in("array 3 4 5") == [0, 0, 0] }

test "one missing cell is found among 10^36" {
  expect gap_in("""
    array 1_000_000_000_000_000_000 1_000_000_000_000_000_000
    writer even    start 0 0  spacing 2 1  block 1 1  count 500_000_000_000_000_000 1_000_000_000_000_000_000
    writer odd     start 3 0  spacing 2 1  block 1 1  count 499_999_999_999_999_999 1_000_000_000_000_000_000
    writer before  start 1 0  spacing 1 1  block 1 123_456_789_012  count 1 1
    writer after   start 1 123_456_789_013  spacing 1 1  block 1 999_999_876_543_210_987  count 1 1
    """)
    == [1, 123_456_789_012]
}

test "a gap is found even where writers collide" {
  cell = gap_in("""
    array 10
    writer a  start 0  spacing 1  block 4  count 1
    writer b  start 2  spacing 1  block 4  count 1
    """)
  expect cell is [6..=9]
}
