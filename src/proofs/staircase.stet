part of staircase

spec fn index_total(terms: Int) -> Int {
  if terms <= 0 { 0 } else { index_total(terms - 1) + (terms - 1) }
}

spec fn square_total(terms: Int) -> Int {
  if terms <= 0 { 0 } else { square_total(terms - 1) + (terms - 1) * (terms - 1) }
}

proof fn closed_forms(terms: Int) {
  require terms >= 0
  claim 2 * index_total(terms) == terms * (terms - 1)
  claim 3 * square_total(terms) == index_total(terms) * (2 * terms - 1)

  if terms > 0 { closed_forms(terms - 1) }
}

proof fn line_and_remainder(stairs: Staircase, top: Staircase, rise: Int, base: Int, terms: Int) {
  require terms >= 0, top.divisor == stairs.divisor
  require stairs.slope == rise * stairs.divisor + top.slope
  require stairs.offset == base * stairs.divisor + top.offset
  claim stairs.plain(terms) == top.plain(terms) + rise * index_total(terms) + base * terms
  claim stairs.weighted(terms)
    == top.weighted(terms) + 2 * (rise * square_total(terms) + base * index_total(terms))
  claim stairs.triangular(terms)
    == top.triangular(terms)
      + rise * top.weighted(terms)
      + 2 * base * top.plain(terms)
      + rise * (rise * square_total(terms) + base * index_total(terms))
      + (base + 1) * (rise * index_total(terms) + base * terms)

  if terms > 0 {
    i = terms - 1
    line_and_remainder(stairs, top, rise, base, i)
    adds_multiple(top.slope * i + top.offset, stairs.divisor, rise * i + base)
  }
}

proof fn flat(stairs: Staircase, terms: Int) {
  require terms >= 0, terms == 0 or stairs.height(terms - 1) == 0
  claim stairs.plain(terms) == 0 and stairs.weighted(terms) == 0 and stairs.triangular(terms) == 0

  if terms > 0 { flat(stairs, terms - 1) }
}

// A shallow staircase rises by at most one row at a time, and the turned one says where.
proof fn one_step(stairs: Staircase, turned: Staircase, i: Int) {
  require is_turned(turned, stairs), i >= 0
  claim stairs.height(i) >= 0
  claim stairs.height(i + 1) == stairs.height(i)
    or (stairs.height(i + 1) == stairs.height(i) + 1 and turned.height(stairs.height(i)) == i)
}

spec fn is_turned(turned: Staircase, stairs: Staircase) -> Bool {
  stairs.slope < stairs.divisor
    and turned.slope == stairs.divisor
    and turned.offset == stairs.divisor - stairs.offset - 1
    and turned.divisor == stairs.slope
}

proof fn by_rows(stairs: Staircase, turned: Staircase, terms: Int, rows: Int) {
  require is_turned(turned, stairs), terms >= 1, rows == stairs.height(terms - 1)
  claim stairs.plain(terms) == rows * (terms - 1) - turned.plain(rows)
  claim stairs.weighted(terms) == rows * (terms - 1) * terms - turned.triangular(rows)
  claim stairs.triangular(terms)
    == rows * (terms - 1) * (rows + 1) - turned.weighted(rows) - 2 * turned.plain(rows)

  if terms == 1 {} else {
    by_rows(stairs, turned, terms - 1, stairs.height(terms - 2))
    one_step(stairs, turned, terms - 2)
  }
}
