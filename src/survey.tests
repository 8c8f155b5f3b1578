import random { Rng }
import ./plan
import ./plan_text { Axis, boxes_meet, plan_text, run }

const side = 400

// Columns take the array's left half, and leftover rows its top half. Most readers lie in the
// columns alone. The rest are small and may be anywhere, so few of the pairs can warn them.
fn random_reader(edit rng: Rng) -> List<Axis> {
  if rng.below(4) > 0 {
    return [run(side / 2 + rng.below(side / 2), 1), run(0, side)]
  }

  List.filled_by(2, _ => run(rng.below(side - 1), 1 + rng.below(2)))
}

test "no warning is lost when a mass collision is tried on only some of the readers" {
  var rng = random.new(u64(each(0..8)))
  var writers = List<List<Axis>>()
  for at in 0..side / 2 { writers.push([run(0, side), run(at, 1)]) }
  for at in 0..side / 2 { writers.push([run(at, 1), run(0, side)]) }
  if each(false, true) { rng.shuffle(edit writers) }
  readers = List.filled_by(rng.below(40), _ => random_reader(edit rng))

  expected = readers.map(reader => {
    suppliers = writers.filter(writer => boxes_meet(writer, reader))
    suppliers.any(a => suppliers.count(b => boxes_meet(a, b)) > 1)
  })

  found = Survey.of(plan.parse(plan_text(edit rng, [side, side], writers, readers)))
  expect found.contested == expected
  expect found.pairs() == side * side / 4
}
