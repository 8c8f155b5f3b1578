import random { Rng }
import ./plan

data Run { start: Int, end: Int }

// Compares the batches with one sort of all the pairs, and returns how many batches there were.
// With no allowance, a few writers are enough to fill several.
fn checked_batches(runs: [Run]) -> Int {
  var input = "array {runs.map(run => run.end).max() else 0}\n", expected = List<Pair>()
  for first, run in runs {
    input += "writer w{first} start {run.start} spacing 1 block {run.end - run.start} count 1\n"
    for second in first + 1..runs.size {
      count = min(run.end, runs[second].end) - max(run.start, runs[second].start)
      if count > 0 {
        expected.push(Pair { first, second, count: Nat.from_u64(u64(count)) })
      }
    }
  }

  expected.sort_by(pair => (-Int(pair.count.limbs[0]), pair.first, pair.second))

  parsed = plan.parse(input)
  var ranking = Ranking.new(parsed.writers, Survey.of(parsed), allowance: 0)
  var pairs = List<Pair>(), batches = 0
  loop {
    batch = ranking.next_batch(parsed.writers)
    expect batch.pairs.size <= batch_pairs_per_writer * runs.size
    pairs += batch.pairs
    batches += 1
    if batch.cutoff is none { break }
  }

  expect pairs == expected
  batches
}

type Layout = same | growing | shrinking | sliding | scattered

fn Layout.run(self, at: Int, edit rng: Rng) -> Run {
  match self {
    :same => Run { start: 0, end: 7 }
    :growing => Run { start: 0, end: 1 + at }
    :shrinking => Run { start: at, end: 1000 }
    :sliding => Run { start: at, end: at + 200 }
    :scattered => Run { start: rng.below(1000), end: 1000 + rng.below(1000) }
  }
}

test "pairs that fill several batches come in one order" {
  layout = each(Layout.all)
  var rng = random.new(1)
  expect checked_batches(List.filled_by(250, at => layout.run(at, edit rng))) >= 4
}

test "no pair is lost as the first batch comes to be full" {
  // With 65 writers, the last pair fills it.
  writers = each(0, 1, 2, 64, 65, 66)
  expect checked_batches(List.filled(writers, Run { start: 0, end: 1 }))
    == if writers < 65 { 1 } else { 2 }
}

// Short runs make many ties, within a writer's pairs and at a batch's end. A few writers are idle.
test "random writers' pairs come in one order" (seed: u64) {
  var rng = random.new(seed)
  spread = 1 + rng.below(6)
  runs = List.filled_by(rng.below(140), _ => {
    start = rng.below(spread)
    Run { start, end: start + if rng.below(20) == 0 { 0 } else { 1 + rng.below(3 * spread) } }
  })

  _ = checked_batches(runs)
}

// Each further batch may count every pair's cells again.
test "a million pairs take one batch, even if their counts are over 128 bits" {
  longest = "{Int.max_value()} {Int.max_value()}"
  parsed = plan.parse("""
    array 9 {longest}
    writer w grid 1415 1 1 step 0 0 0 start 0 0 0 spacing 1 1 1 block 9 {longest} count 1 1 1
    """)

  var ranking = Ranking.new(parsed.writers, Survey.of(parsed), allowance_bytes)
  expect ranking.next_batch(parsed.writers).pairs.size == 1415 * 1414 / 2
}

test "overlaps go by their whole counts, and equal ones keep their order" {
  counts: List<List<u64>> = [[9], [0, 1], [10], [1, 1], [9], [0, 1]]
  overlaps = List.filled_by(counts.size, writer => {
    Overlap { writer, count: Nat.from_limbs(counts[writer]), cell: [] }
  })

  expect largest_first(overlaps).map(overlap => overlap.writer) == [3, 1, 5, 2, 0, 4]
}
