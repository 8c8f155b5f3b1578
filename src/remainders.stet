// Lemmas about division, which the other modules' proofs share.

pub proof fn divides_as(number: Int, divisor: Int, quotient: Int, remainder: Int) {
  require 0 <= remainder < divisor, 0 <= number, number == quotient * divisor + remainder
  claim number / divisor == quotient and number % divisor == remainder
}

pub proof fn adds_multiple(number: Int, divisor: Int, times: Int) {
  require 0 <= number, 0 < divisor, 0 <= number + times * divisor
  claim (number + times * divisor) / divisor == number / divisor + times
  claim (number + times * divisor) % divisor == number % divisor
}

pub proof fn scales(smaller: Int, larger: Int, factor: Int) {
  require smaller <= larger, 0 <= factor
  claim smaller * factor <= larger * factor
}
