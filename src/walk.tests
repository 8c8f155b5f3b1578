test "the first landing is the one that stepping finds, on every small circle" {
  for circle in 1..=20 {
    for start in 0..circle {
      for stride in 0..circle {
        for arc in 1..=circle + 1 {
          positions = List.filled_by(circle, steps => (start + steps * stride) % circle)
          expect Walk { circle, start, stride, arc }.first_landing()
            == positions.find_where(position => position < arc)
        }
      }
    }
  }
}

test "a walk can need nearly every step of the largest circle" {
  circle = Int.max_value()
  expect Walk { circle, start: 1, stride: 1, arc: 1 }.first_landing() == circle - 1
  expect Walk { circle, start: circle - 1, stride: circle - 1, arc: 1 }.first_landing()
    == circle - 1
}

// Neighboring Fibonacci numbers are the worst case of Euclid's algorithm. The square of one is
// 1 more or less than a multiple of the next, which gives the answer.
test "the deepest recursion" {
  stride = 4_660_046_610_375_530_309
  walk = Walk {
    circle: 7_540_113_804_746_346_429,
    start: 7_540_113_804_746_346_428,
    stride,
    arc: 1,
  }

  expect walk.first_landing() == stride
}
