fn small_cycles() -> List<Cycle> {
  var cycles = List<Cycle>()
  for start in 0..7 {
    for spacing in 1..=7 {
      for block in 1..=spacing { cycles.push(Cycle { start, spacing, block }) }
    }
  }

  cycles
}

fn marks(cycle: Cycle, length: Int) -> List<Bool> {
  var marked = List.filled(length, false), block_start = cycle.start
  while block_start < length {
    for position in block_start..min(block_start + cycle.block, length) { marked[position] = true }
    block_start += cycle.spacing
  }

  marked
}

test "the first shared position is the one that a scan finds, for all small cycles" {
  length = 60  // Two small cycles repeat together within this many positions.
  cycles = small_cycles()
  for a in cycles {
    in_a = marks(a, length)
    for b in cycles {
      in_b = marks(b, length)
      expected = List.filled_by(length, at => in_a[at] and in_b[at]).find(true)
      expect a.first_shared(b) == expected.map(at => i128(at))
    }
  }
}

test "cycles may first meet beyond the largest Int" {
  spacing = Int.max_value()
  a = Cycle { start: 0, spacing, block: 1 }
  b = Cycle { start: spacing - 2, spacing: spacing - 1, block: 1 }
  expect a.first_shared(b) == i128(spacing) * (spacing - 2)
}
