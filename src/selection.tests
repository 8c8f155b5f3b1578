import ./pattern { strided }

test "selections meet only if they meet on every axis" {
  evens = strided(0, 2, 1, 6)
  odds = strided(1, 2, 1, 6)
  thirds = strided(3, 3, 1, 3)
  expect first_shared([evens, evens], [evens, odds]) is none
  expect count_shared([evens, evens], [evens, odds]).is_zero()
  expect first_shared([evens, odds], [thirds, thirds]) == [6, 3]
  expect count_shared([evens, odds], [thirds, thirds]) == Nat.from_u64(2)
}

test "a count may need far more than 64 bits" {
  evens = strided(0, 2, 1, 1 << 61)
  fourths = strided(2, 4, 1, 1 << 60)
  expect count([evens, evens, evens]) == Nat.from_u64(2).pow(183)
  expect count_shared([evens, evens, fourths], [fourths, evens, evens]) == Nat.from_u64(2).pow(181)
}
