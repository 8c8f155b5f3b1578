// Writes reports under a limit on memory, which depends only on the size of the plan and a fixed
// allowance. The real allowance would hold all of these plans' pairs, so they get a smaller one.
// test/memory.sh holds the built program to the real one.
import random { Rng }
import tasks
import ./plan { Plan }
import ./plan_text { Axis, boxes_meet, plan_text, run }
import ./ranking
import ./report { Order }

// Listing the largest first also takes a batch of pairs, and room to sort it.
table bytes_per_worker(order: Order) -> Int {
  :as_planned    => 1024
  :largest_first => 4096
}

fn pairs_listed(input: Str, order: Order) -> Int {
  parsed = plan.parse(input)
  memory = bytes_per_worker(order) * (parsed.writers.size + parsed.readers.size)
  pairs_listed_within(memory, parsed, order, allowance: 0)
}

// Returns how many colliding pairs the report lists. The text itself isn't kept.
fn pairs_listed_within(memory: Int, parsed: Plan, order: Order, allowance: Size) -> Int {
  tasks.isolated(limits: tasks.Limits { memory }, () => {
    var pairs = 0
    _ = report.write(parsed, order, piece => {
      pairs += piece.utf8_lossy().count(" share ")
    }, allowance)

    pairs
  })
}

test "writers that all collide are reported in little memory" {
  var input = "array 1024000\n"
  for at in 0..1024 {
    input += "writer w{at} start 0 spacing 1024 block 1 count 1000\n"
  }

  expect pairs_listed(input, each(Order.all)) == 1024 * 1023 / 2
}

test "the allowance is in bytes, however long the counts are" {
  long_axes = each(0, 1, 4, 12)
  longest = " {Int.max_value()}".repeat(long_axes)
  (zeros, ones) = (" 0".repeat(long_axes), " 1".repeat(long_axes))
  var input = "array 9000{longest}\n"
  for at in 0..400 {
    input += "writer w{at} start {at}{zeros} spacing 1{ones} block 8000{longest} count 1{ones}\n"
  }

  // Each long axis adds up to 8 bytes to each of the 32 counts that a batch has for a writer.
  allowance = 2_000_000
  memory = 400 * (bytes_per_worker(:largest_first) + 32 * 8 * long_axes) + allowance
  expect pairs_listed_within(memory, plan.parse(input), :largest_first, allowance) == 400 * 399 / 2
}

test "a plan with few collisions takes none of the allowance" {
  parsed = plan.parse("""
    array 2000
    writer w grid 1000 step 1 start 0 spacing 1 block 3 count 1
    """)

  memory = 1000 * bytes_per_worker(:as_planned)
  expect pairs_listed_within(memory, parsed, :largest_first, ranking.allowance_bytes) == 999 + 998
}

// Ways in which many writers can collide on a square array.
type Mistake = same_rows | rows_and_columns | nested | wide_halos

const side = 1000

fn Mistake.writer(self, rank: Int) -> List<Axis> {
  // The array's right half has no writer, so there's also a gap to find.
  half = run(0, side / 2)
  match self {
    :same_rows => [run(rank % 3, 1), half]
    :rows_and_columns if rank % 2 == 0 => [run(rank, 1), half]
    :rows_and_columns => [half, run(rank, 1)]
    :nested => [run(0, rank + 1), half]
    :wide_halos => [run(rank, 100), half]
  }
}

// A reader may meet all of the writers, none of them, or only some that don't collide.
fn random_run(edit rng: Rng) -> Axis {
  if rng.below(2) == 0 { run(0, side) } else { run(rng.below(side), 1) }
}

test "however the writers collide, the memory goes by the number of workers" {
  mistake = each(Mistake.all)
  var rng = random.new(1)
  var writers = List.filled_by(side / 2, rank => mistake.writer(rank))
  if each(false, true) { rng.shuffle(edit writers) }
  readers = List.filled_by(each(0, 200), _ => List.filled_by(2, _ => random_run(edit rng)))

  var pairs = 0
  for at, a in writers { pairs += writers[..at].count(b => boxes_meet(a, b)) }

  input = plan_text(edit rng, [side, side], writers, readers)
  expect pairs_listed(input, each(Order.all)) == pairs
}
