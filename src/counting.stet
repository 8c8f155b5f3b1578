// Counts the positions that two cycles share in a range.
part of cycle

// Up to this many blocks, it's quicker to try each than to do arithmetic on big numbers.
const few_blocks = 200

pub spec fn Cycle.shared(self, other: Cycle, from: Int, to: Int) -> Int {
  range_list(from, to).count(position => @has(position) and other.has(position))
}

// Two cycles repeat together at the least common multiple of their spacings, so this only counts
// one such period, and what's left over.
pub fn Cycle.count_shared(self, other: Cycle, from: Int, to: Int) -> Int {
  require max(@start, other.start) <= from <= to
  decreases Int(@spacing < other.spacing)
  claim result == @shared(other, from, to)

  // However many blocks there are, few are visited, and Euclid's algorithm takes few rounds.
  claim Cycle.count_below.calls.size <= 1000
  claim if succeeds { staircase.sum_of_squares.calls.size <= 1024 }

  // The cycle with the wider spacing has fewer blocks in the range.
  if @spacing < other.spacing { return other.count_shared(self, from, to) }

  divisor = @spacing.gcd(other.spacing)
  period = i128(@spacing / divisor) * other.spacing
  if period > to - from { return @count_by_blocks(other, from, to) }

  repeats = (to - from) / Int(period)
  left_over = (to - from) % Int(period)
  proof whole_periods(self, other, period, from, repeats, left_over)
  in_one_period = @count_by_blocks(other, from, from + Int(period))
  repeats * in_one_period + @count_by_blocks(other, from, from + left_over)
}

// Splits the range at this cycle's blocks. Only the first and the last can be cut short.
fn Cycle.count_by_blocks(self, other: Cycle, from: Int, to: Int) -> Int {
  require max(@start, other.start) <= from <= to
  claim result == @shared(other, from, to)

  first = Int(@block_start(from))
  if to - first <= @spacing { return @count_in_block(other, first, from, to) }

  second = first + @spacing
  blocks = (to - second) / @spacing
  last = second + blocks * @spacing
  @count_in_block(other, first, from, second)
    + @count_in_whole_blocks(other, second, blocks)
    + @count_in_block(other, last, last, to)
}

// The range ends before the block after the one at `block_start` begins.
fn Cycle.count_in_block(self, other: Cycle, block_start: Int, from: Int, to: Int) -> Int {
  proved require @begins_block(block_start)
  proved require max(block_start, other.start) <= from <= to <= block_start + @spacing
  claim result == @shared(other, from, to)

  stop = max(from, block_start + min(to - block_start, @block))
  proof within_period(self, other, block_start, from, to)
  other.count_below(stop) - other.count_below(from)
}

fn Cycle.count_below(self, position: Int) -> Int {
  require position >= @start
  claim result == @below(position)

  (position - @start) / @spacing * @block + min((position - @start) % @spacing, @block)
}

fn Cycle.count_in_whole_blocks(self, other: Cycle, from: Int, blocks: Int) -> Int {
  proved require @begins_block(from), from >= other.start, blocks >= 0
  proved require from + blocks * @spacing <= Int.max_value()
  claim result == @shared(other, from, from + blocks * @spacing)

  if blocks == 0 { return 0 }
  proof block_by_block(self, other, from, blocks)
  below_ends = other.total_below(from + @block, @spacing, blocks)
  below_starts = other.total_below(from, @spacing, blocks)
  Int(below_ends - below_starts)
}

// Adds up `count_below` at `terms` positions that are `stride` apart.
fn Cycle.total_below(self, from: Int, stride: Int, terms: Int) -> i128 {
  require from >= @start, stride >= 1, terms >= 0
  proved require from + (terms - 1) * stride <= Int.max_value()
  claim result == @below_each(from, stride, terms)

  if terms <= few_blocks {
    var total = i128(0)
    for i in 0..terms { total += @count_below(from + i * stride) }

    return total
  }

  // Rounding y / spacing down makes stairs. The count below x is the area under those stairs over
  // the `block` positions that end at x + spacing.
  upper = Staircase { slope: stride, offset: i128(from - @start) + @spacing, divisor: @spacing }
  lower = Staircase { ..upper, offset: upper.offset - @block }
  proof below_is_area(self, upper, lower, from, terms)
  doubled = doubled_areas(upper, terms).sub(doubled_areas(lower, terms))
  (doubled.to_i128() else panic("there are under 2^63 counts, each under 2^63")) / 2
}

fn doubled_areas(stairs: Staircase, terms: Int) -> Integer {
  require terms >= 0, stairs.offset <= u64.max_value()
  claim result.value() == area_total(stairs, terms)
  claim if succeeds { staircase.sum_of_squares.calls.size <= 127 }

  proof remainders.at_most_63_digits(stairs.divisor)
  proof remainders.at_most_63_digits(stairs.slope % stairs.divisor)
  sums = stairs.sums(terms)
  proof areas_from_sums(stairs, terms)
  sums.plain.mul(Integer.from_i128(2 * stairs.offset))
    .add(sums.weighted.mul_int(stairs.slope))
    .sub(sums.triangular.mul_int(stairs.divisor))
}
