// Sums of a rounded-down line over any number of terms, in the steps of Euclid's algorithm.
part proofs/staircase

import big { Integer }
import ./remainders { adds_multiple, digits, divides_as, scales }

// Term `i` has the height `(slope * i + offset) / divisor`, rounded down.
pub data Staircase { slope: Int, offset: i128, divisor: Int }
  where slope >= 0 and offset >= 0 and divisor >= 1

pub spec fn Staircase.height(self, i: Int) -> Int { (@slope * i + @offset) / @divisor }

// With `h` for the height of term `i`, these add up `h`, `2 * i * h` and `h * (h + 1)`. They can
// take far more than 128 bits.
pub data Sums { plain: Integer, weighted: Integer, triangular: Integer }

pub spec fn Staircase.plain(self, terms: Int) -> Int {
  if terms <= 0 { 0 } else { @plain(terms - 1) + @height(terms - 1) }
}

pub spec fn Staircase.weighted(self, terms: Int) -> Int {
  if terms <= 0 { 0 } else { @weighted(terms - 1) + 2 * (terms - 1) * @height(terms - 1) }
}

pub spec fn Staircase.triangular(self, terms: Int) -> Int {
  if terms <= 0 { return 0 }
  @triangular(terms - 1) + @height(terms - 1) * (@height(terms - 1) + 1)
}

pub spec fn Sums.are_of(self, stairs: Staircase, terms: Int) -> Bool {
  @plain.value() == stairs.plain(terms)
    and @weighted.value() == stairs.weighted(terms)
    and @triangular.value() == stairs.triangular(terms)
}

// Adds up terms 0 to `terms - 1`. The whole parts of the slope and the offset make a straight line,
// which has closed forms, and the remainders make a shallow staircase on top of it.
pub fn Staircase.sums(self, terms: Int) -> Sums {
  require terms >= 0
  decreases (@divisor, 1)

  // Each round calls `sum_of_squares` once, so this limits the number of rounds.
  claim if succeeds {
    sum_of_squares.calls.size <= 1 + digits(@divisor) + digits(@slope % @divisor)
  }

  claim result.are_of(self, terms)

  shallow = Staircase { slope: @slope % @divisor, offset: @offset % @divisor, divisor: @divisor }
  top = shallow.shallow_sums(terms)
  rise = Integer.from_int(@slope / @divisor)
  base = Integer.from_i128(@offset / @divisor)
  indexes = sum_of_indexes(terms)
  squares = sum_of_squares(terms)
  proof line_and_remainder(self, shallow, rise.value(), base.value(), terms)

  line_plain = rise.mul(indexes).add(base.mul_int(terms))
  line_indexed = rise.mul(squares).add(base.mul(indexes))
  line_triangular = rise.mul(line_indexed).add(base.add_int(1).mul(line_plain))
  cross = rise.mul(top.weighted).add(base.mul(top.plain).mul_int(2))
  Sums {
    plain: top.plain.add(line_plain),
    weighted: top.weighted.add(line_indexed.mul_int(2)),
    triangular: top.triangular.add(cross).add(line_triangular),
  }
}

// A shallow staircase has fewer rows than terms, so this adds it up by rows. Their lengths are
// another staircase, in which the slope and the divisor have changed places.
fn Staircase.shallow_sums(self, terms: Int) -> Sums {
  require terms >= 0, @slope < @divisor, @offset < @divisor
  decreases (@divisor, 0)
  claim if succeeds {
    sum_of_squares.calls.size <= digits(@divisor) + digits(@slope)
  }

  claim result.are_of(self, terms)

  rows = if terms == 0 { 0 } else { Int((i128(@slope) * (terms - 1) + @offset) / @divisor) }
  if rows == 0 {
    proof flat(self, terms)
    zero = Integer.from_int(0)
    return Sums { plain: zero, weighted: zero, triangular: zero }
  }

  // Its term `j` is the last `i` at which this staircase's height is at most `j`.
  turned = Staircase { slope: @divisor, offset: @divisor - @offset - 1, divisor: @slope }
  proof remainders.remainder_is_shorter(@divisor, @slope)
  missing = turned.sums(rows)
  proof by_rows(self, turned, terms, rows)

  rectangle = Integer.from_int(rows).mul_int(terms - 1)
  Sums {
    plain: rectangle.sub(missing.plain),
    weighted: rectangle.mul_int(terms).sub(missing.triangular),
    triangular: rectangle.mul_int(rows)
      .add(rectangle)
      .sub(missing.weighted)
      .sub(missing.plain.mul_int(2)),
  }
}

fn sum_of_indexes(terms: Int) -> Integer {
  require terms >= 0
  claim result.value() == index_total(terms)

  proof closed_forms(terms)
  Integer.from_i128(i128(terms) * (terms - 1) / 2)
}

fn sum_of_squares(terms: Int) -> Integer {
  require terms >= 0
  claim result.value() == square_total(terms)

  proof closed_forms(terms)
  tripled = sum_of_indexes(terms).mul(Integer.from_i128(2 * i128(terms) - 1))
  division = tripled.div_rem_floor(Integer.from_int(3)) else panic("3 isn't zero")
  division.quotient
}
