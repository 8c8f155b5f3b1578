// Compares whole reports with those of a model that lists every cell.
import random { Rng }
import ./plan_text { Axis, plan_text }

type Cells = Set<List<Int>>

// A worker with no count needs fewer blocks than this to reach its stop.
const past_every_stop = 40

fn positions(axis: Axis) -> List<Int> {
  var found = List<Int>()
  for i in 0..(axis.count else past_every_stop) {
    for offset in 0..axis.block { found.push(axis.start + i * axis.spacing + offset) }
  }

  if axis.stop is some(stop) { found.retain(position => position < stop) }
  Set.of(found).keys()
}

fn listed(axes: [Axis]) -> Cells {
  var found: List<List<Int>> = [[]]
  for axis in axes {
    found = found.flat_map(cell => positions(axis).map(at => cell + [at]))
  }

  Set.of(found)
}

fn every_cell(shape: [Int]) -> Cells {
  listed(shape.map(length => Axis { start: 0, spacing: 1, block: 1, count: length }))
}

fn cell_count(count: Int) -> Text { count.with_noun("cell", "cells") }

fn sample(both: Cells) -> Text {
  "{cell_count(both.size)}, first at {both.keys().sorted()[0]}"
}

// Each line of the report, with every wording that's right for it.
type Lines = List<List<Text>>

data Findings { is_contested: Bool, gap_sentences: List<Text> }

fn findings(target: Cells, writers: [Cells]) -> Findings {
  suppliers = writers.filter(writer => writer.has_any(target))
  var is_contested = false
  for at, first in suppliers {
    if suppliers[at + 1..].any(second => first.has_any(second)) { is_contested = true }
  }

  gaps = target.keys().filter(cell => not writers.any(writer => writer.has(cell))).sorted()
  shortfall = target.size - suppliers.sum(writer => writer.intersection(target).size)
  gap_sentences = if not is_contested {
    gaps.first_items(1).map(cell => "No writer for {cell_count(gaps.size)}, such as {cell}.")
  } else if shortfall > 0 {
    gaps.map(cell => "No writer for at least {cell_count(shortfall)}, such as {cell}.")
  } else {
    []
  }

  Findings { is_contested, gap_sentences }
}

// A collision or a supplier.
data Entry { count: Int, line: Text }

fn in_order(entries: [Entry], order: Order) -> Lines {
  if order is :as_planned { return entries.map(entry => [entry.line]) }

  var lines = Lines()
  for count in reverse Set.of(entries.map(entry => entry.count)).keys().sorted() {
    for entry in entries {
      if entry.count == count { lines.push([entry.line]) }
    }
  }

  lines
}

fn collision_lines(writers: [Cells], order: Order) -> Lines {
  var pairs = List<Entry>()
  for first in 0..writers.size {
    for second in first + 1..writers.size {
      both = writers[first].intersection(writers[second])
      if both.size > 0 {
        pairs.push(Entry {
          count: both.size,
          line: "  w{first} and w{second} share {sample(both)}",
        })
      }
    }
  }

  heading: Lines = [
    [""],
    [if pairs.is_empty() { "Collisions: none" } else { "Collisions: {pairs.size}" }],
  ]
  heading + in_order(pairs, order)
}

fn reader_lines(name: Str, reader: Cells, writers: [Cells], order: Order) -> Lines {
  var suppliers = List<Entry>()
  for at, writer in writers {
    both = writer.intersection(reader)
    if both.size > 0 {
      suppliers.push(Entry { count: both.size, line: "  w{at} supplies {sample(both)}" })
    }
  }

  var lines: Lines = [[""], ["Reader {name}: {cell_count(reader.size)}"]]
  lines += in_order(suppliers, order)

  found = findings(reader, writers)
  if found.is_contested {
    lines.push(["  Some of these writers collide, so their counts may overlap and hide gaps."])
  }

  if found.gap_sentences.size > 0 { lines.push(found.gap_sentences.map(each => "  {each}")) }
  lines
}

fn verdicts(array: Cells, writers: [Cells]) -> List<Text> {
  if is_partition(array, writers) {
    return ["Coverage: full. Every cell has exactly one writer."]
  }

  found = findings(array, writers)
  if found.gap_sentences.is_empty() {
    return ["Coverage: not full. Writers collide, which may hide gaps."]
  }

  collide = if found.is_contested { "Writers collide. " } else { "" }
  found.gap_sentences.map(each => "Coverage: not full. {collide}{each}")
}

fn is_partition(array: Cells, writers: [Cells]) -> Bool {
  array.all(cell => writers.count(writer => writer.has(cell)) == 1)
}

fn random_axis(edit rng: Rng, length: Int) -> Axis {
  loop {
    axis = Axis {
      start: rng.below(length),
      spacing: rng.below(8),
      block: 1 + rng.below(4),
      count: 1 + rng.below(5),
    }

    if rng.below(30) == 0 { return Axis { ..axis, count: 0 } }
    if positions(axis).all(at => at < length) { return axis }
  }
}

// A stop may lie before the start, within a block, between two or beyond the array.
fn stopped_axis(edit rng: Rng, length: Int, has_count: Bool) -> Axis {
  Axis {
    start: rng.below(length + 1),
    spacing: rng.below(8),
    block: 1 + rng.below(4),
    count: if has_count { rng.below(6) } else { none },
    stop: rng.below(length + 5),
  }
}

fn stopped_worker(edit rng: Rng, shape: [Int]) -> List<Axis> {
  has_count = rng.below(2) == 0
  shape.map(length => stopped_axis(edit rng, length, has_count))
}

// A few workers are idle, and those may reach outside the array.
fn random_worker(edit rng: Rng, shape: [Int]) -> List<Axis> {
  if rng.below(3) == 0 {
    stopped = stopped_worker(edit rng, shape)
    if every_cell(shape).has_all(listed(stopped)) { return stopped }
  }

  if rng.below(10) > 0 { return shape.map(length => random_axis(edit rng, length)) }

  var axes = shape.map(length => random_axis(edit rng, 3 * length))
  at = rng.below(axes.size)
  if rng.below(2) == 0 { axes[at].count = 0 } else { axes[at].block = 0 }
  axes
}

// Random selections almost never fit together, so this deals the array out to some writers.
fn dealt_writers(edit rng: Rng, shape: [Int]) -> List<List<Axis>> {
  var writers: List<List<Axis>> = [[]]
  is_ragged = rng.below(2) == 0
  for length in shape {
    block = if is_ragged {
      1 + rng.below(4)
    } else if length % 2 == 0 {
      1 + rng.below(2)
    } else {
      1
    }

    hands = 1 + rng.below(3)
    dealt = List.filled_by(hands, hand => Axis {
      start: hand * block,
      spacing: hands * block,
      block,
      count: if is_ragged { none } else { (length / block - hand).ceil_div(hands) },
      stop: if is_ragged { length } else { none },
    })

    writers = writers.flat_map(axes => dealt.map(axis => axes + [axis]))
  }

  writers
}

test "the report is that of a model that lists every cell" (seed: u64) {
  order = each(Order.all)
  var rng = random.new(seed)
  shape = List.filled_by(1 + rng.below(3), _ => 1 + rng.below(9))
  var writers = if rng.below(2) == 0 { dealt_writers(edit rng, shape) } else { [] }
  if writers.size > 0 and rng.below(3) == 0 { _ = writers.remove(rng.below(writers.size)) }
  for _ in 0..rng.below(3) { writers.push(random_worker(edit rng, shape)) }

  rng.shuffle(edit writers)
  readers = List.filled_by(rng.below(3), _ => random_worker(edit rng, shape))

  input = plan_text(edit rng, shape, writers, readers)
  var output = List<u8>()
  is_covered = write(plan.parse(input), order, piece => output.extend(piece))

  array = every_cell(shape)
  written = writers.map(axes => listed(axes))
  var expected: Lines = [
    ["Array: {shape.map(length => "{length}").join(" x ")} ({cell_count(array.size)})"],
    [
      "Workers: {writers.size.with_noun("writer", "writers")}, {readers.size.with_noun("reader", "readers")}",
    ],
  ]
  expected += collision_lines(written, order)
  for at, axes in readers {
    expected += reader_lines("r{at}", listed(axes), written, order)
  }

  expected += [[""], verdicts(array, written)]

  text = output.utf8_lossy()
  expect text.lines().size == expected.size
  for at, line in text.lines() { expect expected[at].any(wording => wording == line) }
  expect is_covered == is_partition(array, written)
}

test "a worker is refused just when it selects a cell outside the array" (seed: u64) {
  var rng = random.new(seed)
  shape = List.filled_by(1 + rng.below(3), _ => rng.below(10))
  axes = shape.map(_ => {
    Axis { start: rng.below(6), spacing: rng.below(4), block: rng.below(3), count: rng.below(4) }
  })

  expect_fit_decides(edit rng, shape, axes)
  stopped = stopped_worker(edit rng, shape)
  expect_fit_decides(edit rng, shape, stopped)
}

fn expect_fit_decides(edit rng: Rng, shape: [Int], axes: [Axis]) {
  input = if rng.below(2) == 0 {
    plan_text(edit rng, shape, [axes], [])
  } else {
    plan_text(edit rng, shape, [], [axes])
  }

  if every_cell(shape).has_all(listed(axes)) {
    _ = plan.parse(input)
  } else {
    expect plan.parse(input) fails plan.BadPlan { .. }
  }
}
