// Lemmas about division and halving, which the other modules' proofs share.

pub proof fn divides_as(number: Int, divisor: Int, quotient: Int, remainder: Int) {
  require 0 <= remainder < divisor, 0 <= number, number == quotient * divisor + remainder
  claim number / divisor == quotient and number % divisor == remainder
}

pub proof fn adds_multiple(number: Int, divisor: Int, times: Int) {
  require 0 <= number, 0 < divisor, 0 <= number + times * divisor
  claim (number + times * divisor) / divisor == number / divisor + times
  claim (number + times * divisor) % divisor == number % divisor
}

pub proof fn scales(smaller: Int, larger: Int, factor: Int) {
  require smaller <= larger, 0 <= factor
  claim smaller * factor <= larger * factor
}

// The number of binary digits. Each step of Euclid's algorithm takes at least one from its pair.
pub spec fn digits(number: Int) -> Int {
  claim result >= 0

  if number <= 0 { 0 } else { 1 + digits(number / 2) }
}

pub proof fn digits_grow(smaller: Int, larger: Int) {
  require smaller <= larger
  claim digits(smaller) <= digits(larger)

  if smaller > 0 { digits_grow(smaller / 2, larger / 2) }
}

pub proof fn remainder_is_shorter(number: Int, divisor: Int) {
  require 0 < divisor <= number
  claim digits(number % divisor) < digits(number)

  digits_grow(number % divisor, number / 2)
}

pub proof fn at_most_63_digits(number: Int) {
  require number <= Int.max_value()
  claim digits(number) <= 63
}
