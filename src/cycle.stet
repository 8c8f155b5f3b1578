// Blocks that repeat forever along one axis, and the first position that two such cycles share.
part counting, proofs/cycle, proofs/counting

import big { Integer }
import ./remainders { adds_multiple, divides_as, scales }
import ./staircase { Staircase }
import ./walk { Walk }

// The first block begins at `start`, and another begins every `spacing` positions.
pub data Cycle { start: Int, spacing: Int, block: Int } where start >= 0 and 1 <= block <= spacing

// No search goes past this, which is above the product of two spacings and leaves room to add more.
const furthest: i128 = 3 << 125

pub spec fn Cycle.has(self, position: Int) -> Bool {
  position >= @start and (position - @start) % @spacing < @block
}

// Returns the first position that's in both cycles. It may be too large for an Int.
pub fn Cycle.first_shared(self, other: Cycle) -> i128? {
  claim if result is some(first) { @has(first) and other.has(first) }
  claim every position: Int {
    if @has(position) and other.has(position) { result is some(first) and first <= position }
  }

  claim if succeeds { Walk.laps.calls.size <= 126 }

  // Only part of the first block may come after the other cycle's start, so it's tried by itself.
  from = max(@start, other.start)
  block_start = @block_start(from)
  early = other.next(from)
  if early < block_start + @block { return early }

  whole_start = block_start + @spacing
  walk = @walk_over(other, whole_start)
  proof remainders.at_most_63_digits(walk.circle)
  proof remainders.at_most_63_digits(walk.stride)
  found = walk.first_landing()
  prove every position: Int {
    if @has(position) and other.has(position) {
      found is some(skipped) and whole_start + skipped * @spacing <= position
    }
  } by {
    shared_position_lands(self, other, walk, whole_start, position, found)
  }

  skipped = try found
  hit_start = whole_start + i128(skipped) * @spacing
  first = other.next(hit_start)
  proof landing_is_shared(self, other, walk, whole_start, skipped, first)
  first
}

// Returns where the last block that begins at or before `position` begins.
fn Cycle.block_start(self, position: i128) -> i128 {
  require position >= @start
  claim @begins_block(result) and result <= position < result + @spacing

  // Dividing 128-bit numbers is slow, and most comparisons of two workers can do without it.
  if @spacing == 1 { return position }
  if position - @start < @spacing { return @start }

  position - (position - @start) % @spacing
}

// Returns the cycle's first position at or after `from`.
fn Cycle.next(self, from: i128) -> i128 {
  require @start <= from <= furthest
  claim @is_next(from, result)

  block_start = @block_start(from)
  if from < block_start + @block { from } else { block_start + @spacing }
}

// Returns a walk with a step for each block from the one at `block_start` on, which lands when that
// block meets `other`. That's when the block's last position is in a block of the other cycle, or
// less than its own length past one.
fn Cycle.walk_over(self, other: Cycle, block_start: i128) -> Walk {
  require other.start <= block_start <= furthest
  claim is_walk_over(result, self, other, block_start)

  Walk {
    circle: other.spacing,
    start: Int((block_start + @block - 1 - other.start) % other.spacing),
    stride: @spacing % other.spacing,
    arc: Int(min(i128(@block) + other.block - 1, other.spacing)),
  }
}
