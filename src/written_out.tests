// Compares plans that have grids with the same plans written out, with a line for each member.
import random { Rng }
import ./plan
import ./plan_text { Axis, numbers, worker_line }
import ./report { Order }

// Returns the report and its verdict, or else the complaint, without the line's number.
fn outcome(input: Str, order: Order) -> Text {
  parsed = plan.parse(input) catch e { return "Refused: {e.message}" }
  var output = List<u8>()
  is_covered = report.write(parsed, order, piece => output.extend(piece))
  "{output.utf8_lossy()}{is_covered}"
}

fn places(sizes: [Int]) -> List<List<Int>> {
  var found: List<List<Int>> = [[]]
  for size in sizes {
    found = found.flat_map(place => List.filled_by(size, number => place + [number]))
  }

  found
}

fn random_axes(edit rng: Rng, shape: [Int]) -> List<Axis> {
  has_stop = rng.below(3) > 0
  has_count = not has_stop or rng.below(2) == 0
  shape.map(length => Axis {
    start: rng.below(3),
    spacing: rng.below(7),
    block: if rng.below(20) == 0 { 0 } else { 1 + rng.below(3) },
    count: if has_count { 1 + rng.below(2) } else { none },
    stop: if has_stop { length + 1 - rng.below(8) } else { none },
  })
}

// Returns what became of the plan, once that has been compared with its long form.
fn checked_outcome(seed: u64, order: Order) -> Text {
  var rng = random.new(seed)
  shape = List.filled_by(1 + rng.below(3), _ => 6 + rng.below(10))
  var short = "array {numbers(edit rng, shape)}\n", long = copy short

  // The first member for which the long form is refused.
  var culprit: Text? = none
  for _ in 0..1 + rng.below(3) {
    role = if rng.below(3) == 0 { "reader" } else { "writer" }
    name = "w{rng.below(4)}"
    axes = random_axes(edit rng, shape)
    if rng.below(4) == 0 {
      line = worker_line(edit rng, "{role} {name}", axes)
      short += line
      long += line
      continue
    }

    sizes = shape.map(_ => 1 + rng.below(3))
    steps = shape.map(_ => rng.below(5))
    fields: List<Text> = ["grid {numbers(edit rng, sizes)}", "step {numbers(edit rng, steps)}"]
    short += worker_line(edit rng, "{role} {name}", axes, fields)
    for place in places(sizes) {
      member = name + "{place}".replace(" ", "")
      moved = List.filled_by(axes.size, at => {
        Axis { ..axes[at], start: axes[at].start + place[at] * steps[at] }
      })

      was_accepted = is_accepted(long)
      long += worker_line(edit rng, "{role} {member}", moved)
      if was_accepted and not is_accepted(long) { culprit = member }
    }
  }

  var expected = outcome(long, order)
  if culprit is some(member) {
    expected = expected.replace("the selection", "the selection of {member}")
  }

  expect outcome(short, order) == expected
  expected
}

fn is_accepted(input: Str) -> Bool {
  _ = plan.parse(input) catch _ { return false }
  true
}

test "a grid gets the report or the refusal that its members would" (seed: u64) {
  _ = checked_outcome(seed, each(Order.all))
}

test "the grids lead to every kind of outcome" {
  outcomes = List.filled_by(100, seed => checked_outcome(u64(seed), :as_planned)).join("")
  for each in [
    "] share ", "] supplies ", "]: 0 cells", "Collisions: none", "] reaches ", "already",
  ] {
    expect outcomes.contains(each)
  }
}
