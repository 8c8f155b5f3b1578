// The tests of selections and plans build their patterns with this.
pub fn strided(start: Int, spacing: Int, block: Int, count: Int) -> Pattern {
  Pattern.of(Blocks { start, spacing, block, count }, Int.max_value()) else panic("it fits")
}

type Small = Int where 0 <= it <= 9
type Stop = Int where 0 <= it <= 40

data SmallBlocks { start: Small, spacing: Small, block: Small, count: Small?, stop: Stop? }
  where count is not none or stop is not none

fn SmallBlocks.blocks(self) -> Blocks {
  Blocks { start: @start, spacing: @spacing, block: @block, count: @count, stop: @stop }
}

fn SmallBlocks.pattern(self, length: Natural) -> Pattern? { Pattern.of(@blocks(), length) }

fn SmallBlocks.listed(self) -> Set<Int> {
  var positions = Set<Int>()
  for i in 0..(@count else 100) {
    for offset in 0..@block { positions.add(@start + i * @spacing + offset) }
  }

  if @stop is some(stop) { positions.retain(position => position < stop) }
  positions
}

test "two patterns share what their listed positions do" (a: SmallBlocks, b: SmallBlocks) {
  first = a.pattern(100) else panic("small blocks fit")
  second = b.pattern(100) else panic("small blocks fit")
  both = a.listed().intersection(b.listed()).keys()
  expect first.count_shared(second) == both.size
  expect first.first_shared(second) == both.min()
}

test "a pattern is refused just when it leaves the axis" (blocks: SmallBlocks, length: Small) {
  expect (blocks.pattern(length) is none) == blocks.listed().any(position => position >= length)
}

test "the last position is the highest that's listed" (small: SmallBlocks) {
  expect small.blocks().last() == small.listed().keys().max().map(position => i128(position))
}

test "a stop cuts a block short, or falls between two" {
  blocks = Blocks { start: 1, spacing: 5, block: 3, stop: 8 }
  expect blocks.last() == 7
  expect Blocks { ..blocks, stop: 11 }.last() == 8
  expect Blocks { ..blocks, stop: 12 }.last() == 11
  expect Blocks { ..blocks, count: 1 }.last() == 3
  expect Blocks { ..blocks, spacing: 0 }.last() == 3
  expect Blocks { ..blocks, stop: 1 }.last() is none
}

test "a stop holds back the largest blocks" {
  most = Int.max_value()
  expect Pattern.of(Blocks { start: 0, spacing: 1, block: 1, stop: most }, most)
    == Pattern.run(0, most)
  expect Pattern.of(Blocks { start: 5, spacing: most, block: most, count: most, stop: most }, most)
    == Pattern.run(5, most)
}

test "a pattern may reach the end of the longest axis, and no further" {
  most = Int.max_value()
  evens = Blocks { start: 0, spacing: 2, block: 1, count: 1 << 62 }
  pattern = Pattern.of(evens, most) else panic("the even positions fit")
  expect pattern.count_shared(Pattern.run(0, most)) == 1 << 62
  expect pattern.first_shared(Pattern.run(most - 2, most)) == most - 1
  expect Pattern.of(Blocks { ..evens, start: 1 }, most) is none
  expect Pattern.of(Blocks { start: most, spacing: most, block: most, count: most }, most) is none
}

test "no blocks of any size make the arithmetic overflow" (
  a: Blocks,
  b: Blocks,
  starts: (Natural, Natural),
) {
  // Most values of a Start are beyond every axis, so the pair that's compared gets smaller ones.
  _ = Pattern.of(a, Int.max_value())
  first = Pattern.of(Blocks { ..a, start: starts.0 }, Int.max_value()) else return
  second = Pattern.of(Blocks { ..b, start: starts.1 }, Int.max_value()) else return
  expect (first.count_shared(second) == 0) == (first.first_shared(second) is none)
}
