part of pattern

// Where the last block that's taken would end, if no stop cut it short.
spec fn Blocks.uncut_end(self) -> Int { @start + (@taken() - 1) * @spacing + @block }

proof fn joined_blocks(blocks: Blocks, position: Int) {
  require blocks.taken() >= 1, blocks.taken() == 1 or blocks.block >= blocks.spacing
  require blocks.start <= position < blocks.uncut_end(), is_under(position, blocks.stop)
  claim blocks.selects(position)

  if position < blocks.start + (blocks.taken() - 1) * blocks.spacing {
    in_block(blocks, (position - blocks.start) / blocks.spacing, position)
  } else {
    in_block(blocks, blocks.taken() - 1, position)
  }
}

proof fn in_block(blocks: Blocks, i: Int, position: Int) {
  require 0 <= i < blocks.taken(), is_under(position, blocks.stop)
  require 0 <= position - (blocks.start + i * blocks.spacing) < blocks.block
  claim blocks.selects(position)
}

proof fn separate_blocks(blocks: Blocks, pattern: Pattern, position: Int) {
  require pattern.cycle.start == blocks.start, pattern.cycle.spacing == blocks.spacing
  require pattern.cycle.block == blocks.block, blocks.taken() >= 1
  require pattern.end == min(blocks.uncut_end(), blocks.stop else blocks.uncut_end())
  claim pattern.has(position) == blocks.selects(position)

  if pattern.has(position) {
    in_block(blocks, (position - blocks.start) / blocks.spacing, position)
  }
}

pub proof fn all_are_below_end(pattern: Pattern, other: Pattern) {
  claim pattern.positions().count(position => other.has(position))
    == pattern.shared_below(other, pattern.end)
}

proof fn shared_by_cycles(pattern: Pattern, other: Pattern, low: Int, high: Int) {
  require 0 <= low <= high
  claim pattern.shared_below(other, high) - pattern.shared_below(other, low)
    == pattern.cycle.shared(
      other.cycle,
      max(low, max(pattern.cycle.start, other.cycle.start)),
      min(high, min(pattern.end, other.end)),
    )

  if high > low { shared_by_cycles(pattern, other, low, high - 1) }
}
