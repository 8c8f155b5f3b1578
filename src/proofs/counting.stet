part of cycle

// How many of the cycle's positions are below this one, as `below_steps` shows.
spec fn Cycle.below(self, position: Int) -> Int {
  (position - @start) / @spacing * @block + min((position - @start) % @spacing, @block)
}

spec fn Cycle.below_each(self, from: Int, stride: Int, terms: Int) -> Int {
  if terms <= 0 { return 0 }
  @below_each(from, stride, terms - 1) + @below(from + (terms - 1) * stride)
}

proof fn below_steps(cycle: Cycle, position: Int) {
  require position >= cycle.start
  claim cycle.below(position + 1) == cycle.below(position) + Int(cycle.has(position))
}

proof fn shared_steps(cycle: Cycle, other: Cycle, from: Int, to: Int) {
  require from <= to
  claim cycle.shared(other, from, to + 1)
    == cycle.shared(other, from, to) + Int(cycle.has(to) and other.has(to))
}

proof fn within_period(cycle: Cycle, other: Cycle, block_start: Int, from: Int, to: Int) {
  require cycle.begins_block(block_start)
  require max(block_start, other.start) <= from <= to <= block_start + cycle.spacing
  decreases to - from
  claim cycle.shared(other, from, to)
    == other.below(max(from, min(to, block_start + cycle.block))) - other.below(from)

  if from < to {
    within_period(cycle, other, block_start, from, to - 1)
    below_steps(other, to - 1)
    one_period(cycle, block_start)
  }
}

proof fn block_by_block(cycle: Cycle, other: Cycle, from: Int, blocks: Int) {
  require cycle.begins_block(from), from >= other.start, blocks >= 0
  claim cycle.shared(other, from, from + blocks * cycle.spacing)
    == other.below_each(from + cycle.block, cycle.spacing, blocks)
      - other.below_each(from, cycle.spacing, blocks)

  if blocks > 0 {
    last = from + (blocks - 1) * cycle.spacing
    block_by_block(cycle, other, from, blocks - 1)
    within_period(cycle, other, last, last, last + cycle.spacing)
  }
}

spec fn Cycle.repeats_after(self, period: Int) -> Bool { period > 0 and period % @spacing == 0 }

proof fn shifted(cycle: Cycle, other: Cycle, period: Int, from: Int, to: Int) {
  require cycle.repeats_after(period), other.repeats_after(period)
  require max(cycle.start, other.start) <= from <= to
  decreases to - from
  claim cycle.shared(other, from + period, to + period) == cycle.shared(other, from, to)

  if from < to {
    shifted(cycle, other, period, from, to - 1)
    shared_steps(cycle, other, from, to - 1)
    shared_steps(cycle, other, from + period, to - 1 + period)
    adds_multiple(to - 1 - cycle.start, cycle.spacing, period / cycle.spacing)
    adds_multiple(to - 1 - other.start, other.spacing, period / other.spacing)
  }
}

proof fn whole_periods(
  cycle: Cycle,
  other: Cycle,
  period: Int,
  from: Int,
  repeats: Int,
  left_over: Int,
) {
  require cycle.repeats_after(period), other.repeats_after(period)
  require from >= max(cycle.start, other.start), repeats >= 0, left_over >= 0
  claim cycle.shared(other, from, from + repeats * period + left_over)
    == repeats * cycle.shared(other, from, from + period)
      + cycle.shared(other, from, from + left_over)

  if repeats > 0 {
    to = from + (repeats - 1) * period + left_over
    whole_periods(cycle, other, period, from, repeats - 1, left_over)
    shifted(cycle, other, period, from, to)
  }
}

// Twice the sum of y / divisor, rounded down, for each y below `x`.
spec fn doubled_area(x: Int, divisor: Int) -> Int {
  if divisor <= 0 { return 0 }
  2 * (x / divisor) * x - divisor * (x / divisor) * (x / divisor + 1)
}

spec fn area_total(stairs: Staircase, terms: Int) -> Int {
  if terms <= 0 { return 0 }
  area_total(stairs, terms - 1)
    + doubled_area(stairs.slope * (terms - 1) + stairs.offset, stairs.divisor)
}

proof fn areas_from_sums(stairs: Staircase, terms: Int) {
  require terms >= 0
  claim area_total(stairs, terms)
    == 2 * stairs.offset * stairs.plain(terms)
      + stairs.slope * stairs.weighted(terms)
      - stairs.divisor * stairs.triangular(terms)

  if terms > 0 { areas_from_sums(stairs, terms - 1) }
}

proof fn one_area(cycle: Cycle, position: Int) {
  require position >= cycle.start
  claim 2 * cycle.below(position)
    == doubled_area(position - cycle.start + cycle.spacing, cycle.spacing)
      - doubled_area(position - cycle.start + cycle.spacing - cycle.block, cycle.spacing)

  upper = position - cycle.start + cycle.spacing
  blocks = (position - cycle.start) / cycle.spacing
  phase = (position - cycle.start) % cycle.spacing
  divides_as(upper, cycle.spacing, blocks + 1, phase)
}

proof fn below_is_area(cycle: Cycle, upper: Staircase, lower: Staircase, from: Int, terms: Int) {
  require from >= cycle.start, terms >= 0, lower.slope == upper.slope
  require upper.divisor == cycle.spacing, upper.offset == from - cycle.start + cycle.spacing
  require lower.divisor == cycle.spacing, lower.offset == upper.offset - cycle.block
  claim 2 * cycle.below_each(from, upper.slope, terms)
    == area_total(upper, terms) - area_total(lower, terms)

  if terms > 0 {
    below_is_area(cycle, upper, lower, from, terms - 1)
    one_area(cycle, from + (terms - 1) * upper.slope)
  }
}
