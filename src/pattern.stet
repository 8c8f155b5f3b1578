// The positions that a worker selects along one axis.
part proofs/pattern

import ./cycle { Cycle }
import ./remainders { divides_as, scales }

pub type Natural = Int where it >= 0

// A grid moves a start by the product of two Naturals, which can take it beyond any array.
pub type Start = i128 where 0 <= it <= 1 << 126

// One axis of a selection, as an engineer lists it. With no count, the blocks go on until the stop.
pub data Blocks {
  start: Start,
  spacing: Natural,
  block: Natural,
  count: Natural? = none,
  stop: Natural? = none,
} where count is not none or stop is not none

pub spec fn Blocks.selects(self, position: Int) -> Bool {
  is_under(position, @stop) and any i: Natural {
    is_under(i, @count) and @start + i * @spacing <= position < @start + i * @spacing + @block
  }
}

pub spec fn Blocks.is_empty(self) -> Bool {
  @count == 0 or @block == 0 or not is_under(@start, @stop)
}

spec fn is_under(number: Int, limit: Natural?) -> Bool {
  if limit is some(given) { number < given } else { true }
}

// Returns how many blocks are taken, in whole or in part.
fn Blocks.taken(self) -> Natural {
  claim never panics

  stop = @stop else return @count else panic("blocks have a count or a stop")
  if @start >= stop { return 0 }

  // With a spacing of 0, the later blocks only repeat the first.
  before_stop = if @spacing == 0 { 1 } else { (stop - Int(@start)).ceil_div(@spacing) }
  if @count is some(count) { min(count, before_stop) } else { before_stop }
}

// Returns the highest position that's selected, or none if nothing is.
pub fn Blocks.last(self) -> i128? {
  claim (result is none) == @is_empty()
  claim if result is some(last) { @selects(last) }
  claim every position: i128 {
    if @selects(position) { result is some(last) and position <= last }
  }

  taken = @taken()
  if taken == 0 or @block == 0 { return none }
  end = @start + i128(taken - 1) * @spacing + @block
  last = if @stop is some(stop) { min(end, stop) - 1 } else { end - 1 }
  proof in_block(self, taken - 1, last)
  last
}

// The same positions in a standard form, in which no two blocks overlap.
pub type Pattern { cycle: Cycle, pub readonly end: Natural }

pub spec fn Pattern.has(self, position: Int) -> Bool { position < @end and @cycle.has(position) }

pub spec fn Pattern.positions(self) -> List<Int> {
  range_list(0, @end).filter(position => @has(position))
}

// Returns none if the blocks don't fit on an axis of this length.
pub fn Pattern.of(blocks: Blocks, length: Natural) -> Pattern? {
  claim (result is none) == (blocks.last() is some(last) and last >= length)
  claim if result is some(pattern) {
    pattern.end <= length
      and every position: Int { pattern.has(position) == blocks.selects(position) }
  }

  // Nothing is taken at or past the stop.
  claim if result is some(pattern) and blocks.stop is some(stop) { pattern.end <= stop }

  last = blocks.last() else return Pattern.run(0, 0)
  if last >= length { return none }

  start = Int(blocks.start)
  end = Int(last) + 1
  if blocks.taken() == 1 or blocks.block >= blocks.spacing {
    prove every position in start..end { blocks.selects(position) } by {
      joined_blocks(blocks, position)
    }

    return Pattern.run(start, end)
  }

  pattern = Pattern { cycle: Cycle { start, spacing: blocks.spacing, block: blocks.block }, end }

  prove every position: Int { pattern.has(position) == blocks.selects(position) } by {
    separate_blocks(blocks, pattern, position)
  }

  pattern
}

pub fn Pattern.run(start: Natural, end: Natural) -> Pattern {
  claim result.end == end
  claim every position: Int { result.has(position) == (start <= position < end) }

  Pattern { cycle: Cycle { start, spacing: 1, block: 1 }, end }
}

pub fn Pattern.contains(self, position: Int) -> Bool {
  claim result == @has(position)

  @cycle.start <= position < @end and (position - @cycle.start) % @cycle.spacing < @cycle.block
}

pub fn Pattern.first_shared(self, other: Pattern) -> Int? {
  claim if result is some(first) { @has(first) and other.has(first) }
  claim every position: Int {
    if @has(position) and other.has(position) { result is some(first) and first <= position }
  }

  end = min(@end, other.end)
  if end <= max(@cycle.start, other.cycle.start) { return none }
  first = try @cycle.first_shared(other.cycle)
  if first < end { Int(first) } else { none }
}

pub fn Pattern.count_shared(self, other: Pattern) -> Natural {
  claim result == @positions().count(position => other.has(position))

  @count_shared_between(other, 0, @end)
}

pub spec fn Pattern.shared_below(self, other: Pattern, limit: Int) -> Int {
  range_list(0, limit).count(position => @has(position) and other.has(position))
}

pub fn Pattern.count_shared_between(self, other: Pattern, low: Natural, high: Natural) -> Natural {
  require low <= high
  claim result == @shared_below(other, high) - @shared_below(other, low)

  from = max(low, max(@cycle.start, other.cycle.start))
  to = min(high, min(@end, other.end))
  proof shared_by_cycles(self, other, low, high)
  if from < to { @cycle.count_shared(other.cycle, from, to) } else { 0 }
}
