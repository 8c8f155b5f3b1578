type Terms = Int where 0 <= it <= 60

fn term_by_term(stairs: Staircase, terms: Int) -> Sums {
  zero = Integer.from_int(0)
  var sums = Sums { plain: zero, weighted: zero, triangular: zero }
  for i in 0..terms {
    numerator = Integer.from_int(stairs.slope).mul_int(i).add(Integer.from_i128(stairs.offset))
    division = numerator.div_rem_floor(Integer.from_int(stairs.divisor)) else panic("no divisor")
    height = division.quotient
    sums.plain = sums.plain.add(height)
    sums.weighted = sums.weighted.add(height.mul_int(2 * i))
    sums.triangular = sums.triangular.add(height.mul(height.add_int(1)))
  }

  sums
}

test "the sums are those of adding each term" (stairs: Staircase, terms: Terms) {
  expect stairs.sums(terms) == term_by_term(stairs, terms)
}

test "the most terms, with the deepest recursion" {
  // Over one whole period, the heights of coprime numbers add up to (slope - 1)(divisor - 1) / 2.
  slope = 4_660_046_610_375_530_309
  divisor = 7_540_113_804_746_346_429
  sums = Staircase { slope, offset: 0, divisor }.sums(divisor)
  expect sums.plain == Integer.from_i128(i128(slope - 1) * (divisor - 1) / 2)
}
