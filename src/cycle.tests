fn small_cycles() -> List<Cycle> {
  var cycles = List<Cycle>()
  for start in 0..7 {
    for spacing in 1..=7 {
      for block in 1..=spacing { cycles.push(Cycle { start, spacing, block }) }
    }
  }

  cycles
}

fn marks(cycle: Cycle, length: Int) -> List<Bool> {
  var marked = List.filled(length, false), block_start = cycle.start
  while block_start < length {
    for position in block_start..min(block_start + cycle.block, length) { marked[position] = true }
    block_start += cycle.spacing
  }

  marked
}

test "the first shared position is the one that a scan finds, for all small cycles" {
  length = 60  // Two small cycles repeat together within this many positions.
  cycles = small_cycles()
  for a in cycles {
    in_a = marks(a, length)
    for b in cycles {
      in_b = marks(b, length)
      expected = List.filled_by(length, at => in_a[at] and in_b[at]).find(true)
      expect a.first_shared(b) == expected.map(at => i128(at))
    }
  }
}

test "cycles may first meet beyond the largest Int" {
  spacing = Int.max_value()
  a = Cycle { start: 0, spacing, block: 1 }
  b = Cycle { start: spacing - 2, spacing: spacing - 1, block: 1 }
  expect a.first_shared(b) == i128(spacing) * (spacing - 2)
}

fn scanned_count(a: Cycle, b: Cycle, from: Int, to: Int) -> Int {
  in_a = marks(a, to)
  in_b = marks(b, to)
  List.filled_by(to, at => at >= from and in_a[at] and in_b[at]).count(is_shared => is_shared)
}

test "the count is the one that a scan finds, for all small cycles" {
  cycles = small_cycles()
  for a in cycles {
    for b in cycles {
      for (from, to) in [(6, 6), (6, 9), (7, 30), (9, 101)] {
        expect a.count_shared(b, from, to) == scanned_count(a, b, from, to)
      }
    }
  }
}

test "the count is the one that a scan finds, when a period has many blocks" {
  a = Cycle { start: each(0, 700), spacing: 307, block: each(1, 150, 307) }
  b = Cycle { start: 13, spacing: each(283, 311, 1009), block: each(1, 200, 283) }
  to = each(90_000, 400_000)
  expect a.count_shared(b, 701, to) == scanned_count(a, b, 701, to)
}

test "coprime spacings share block times block positions in each period" {
  a = Cycle { start: 5, spacing: 2_971_215_073, block: 1_234_567_890 }
  b = Cycle { start: 9, spacing: 1_836_311_903, block: 987_654_321 }
  expect a.count_shared(b, 77, 77 + a.spacing * b.spacing) == a.block * b.block
}
