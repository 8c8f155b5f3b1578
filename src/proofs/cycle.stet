part of cycle

spec fn Cycle.begins_block(self, position: Int) -> Bool {
  position >= @start and (position - @start) % @spacing == 0
}

spec fn Cycle.is_next(self, from: Int, next: Int) -> Bool {
  next >= from and @has(next) and every position in from..next { not @has(position) }
}

spec fn is_walk_over(walk: Walk, cycle: Cycle, other: Cycle, block_start: Int) -> Bool {
  block_start >= other.start
    and walk.circle == other.spacing
    and walk.start == (block_start + cycle.block - 1 - other.start) % other.spacing
    and walk.stride == cycle.spacing % other.spacing
    and walk.arc == min(cycle.block + other.block - 1, other.spacing)
}

proof fn one_period(cycle: Cycle, block_start: Int) {
  require cycle.begins_block(block_start)
  claim cycle.begins_block(block_start + cycle.spacing)
  claim every position in block_start..block_start + cycle.spacing {
    cycle.has(position) == (position < block_start + cycle.block)
  }
}

// How far the last position of the block at `block_start` is into one of the other cycle's periods.
spec fn end_phase(cycle: Cycle, other: Cycle, block_start: Int) -> Int {
  (block_start + cycle.block - 1 - other.start) % other.spacing
}

proof fn walk_position(cycle: Cycle, other: Cycle, walk: Walk, from: Int, steps: Int) {
  require is_walk_over(walk, cycle, other, from), steps >= 0
  claim walk.lands(steps)
    == (end_phase(cycle, other, from + steps * cycle.spacing) < cycle.block + other.block - 1)

  first_end = from + cycle.block - 1 - other.start
  times = first_end / other.spacing + steps * (cycle.spacing / other.spacing)
  adds_multiple(walk.start + steps * walk.stride, other.spacing, times)
}

proof fn shared_position_lands(
  cycle: Cycle,
  other: Cycle,
  walk: Walk,
  from: Int,
  position: Int,
  found: Int?,
) {
  require is_walk_over(walk, cycle, other, from), cycle.begins_block(from)
  require from <= position <= Int.max_value(), cycle.has(position), other.has(position)
  require every steps: Int {
    if walk.lands(steps) { found is some(first) and first <= steps }
  }

  claim found is some(first) and from + first * cycle.spacing <= position

  steps = (position - from) / cycle.spacing
  adds_multiple(position - from, cycle.spacing, (from - cycle.start) / cycle.spacing)
  block_start = from + steps * cycle.spacing
  phase = (position - other.start) % other.spacing + block_start + cycle.block - 1 - position
  adds_multiple(phase, other.spacing, (position - other.start) / other.spacing)
  walk_position(cycle, other, walk, from, steps)
}

proof fn landing_is_shared(
  cycle: Cycle,
  other: Cycle,
  walk: Walk,
  from: Int,
  steps: Int,
  next: Int,
) {
  require is_walk_over(walk, cycle, other, from), cycle.begins_block(from), walk.lands(steps)
  require other.is_next(from + steps * cycle.spacing, next)
  claim cycle.has(next)

  block_start = from + steps * cycle.spacing
  adds_multiple(from - cycle.start, cycle.spacing, steps)
  walk_position(cycle, other, walk, from, steps)

  last = block_start + cycle.block - 1
  other_start = last - end_phase(cycle, other, block_start)
  met = max(block_start, other_start)
  prove other.has(met) and block_start <= met <= last
}
