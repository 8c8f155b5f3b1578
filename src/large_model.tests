// Compares whole reports on axes of up to 2^63 - 1 with those of a model that works another way. It
// splits each pattern into a few arithmetic progressions, and intersects those by the Chinese
// remainder theorem.
import big { Nat }
import random { Rng }
import ./plan
import ./plan_text { Axis, plan_text, run }
import ./report { Order }

data Progression { first: i128, stride: i128, last: i128 }

// There's one for each block, or one for each position in a block, whichever makes fewer.
fn uncut_progressions(axis: Axis) -> List<Progression> {
  // With no count, these are enough to pass the stop.
  count = axis.count else ((axis.stop else panic("there's a count or a stop")) / axis.spacing + 1)
  if count == 0 { return [] }
  last_start = axis.start + i128(count - 1) * axis.spacing
  if axis.block >= axis.spacing {
    [Progression { first: axis.start, stride: 1, last: last_start + axis.block - 1 }]
  } else if count <= axis.block {
    List.filled_by(count, i => {
      first = axis.start + i128(i) * axis.spacing
      Progression { first, stride: 1, last: first + axis.block - 1 }
    })
  } else {
    List.filled_by(axis.block, offset => {
      Progression { first: axis.start + offset, stride: axis.spacing, last: last_start + offset }
    })
  }
}

fn progressions(axis: Axis) -> List<Progression> {
  stop = axis.stop else return uncut_progressions(axis)
  uncut_progressions(axis).map(each => Progression { ..each, last: min(each.last, stop - 1) })
}

fn modulo(number: i128, divisor: i128) -> i128 { (number % divisor + divisor) % divisor }

// Returns the greatest common divisor, and a factor that turns `a` into it, modulo `b`.
fn bezout(a: i128, b: i128) -> (i128, i128) {
  var now = (a, i128(1)), next = (b, i128(0))
  while next.0 != 0 {
    times = now.0 / next.0
    now = replace(edit next, (now.0 - times * next.0, now.1 - times * next.1))
  }

  now
}

fn intersection(a: Progression, b: Progression) -> Progression? {
  from = max(a.first, b.first)
  last = min(a.last, b.last)
  if from > last { return none }

  (divisor, factor) = bezout(a.stride, b.stride)
  if (b.first - a.first) % divisor != 0 { return none }
  steps = modulo((b.first - a.first) / divisor * factor, b.stride / divisor)
  stride = a.stride / divisor * b.stride
  first = from + modulo(a.first + steps * a.stride - from, stride)
  if first <= last { Progression { first, stride, last } } else { none }
}

// The model counts in a unit for each axis, by which the plan's positions are multiplied. That's
// how it reaches patterns whose blocks are both many and long.
data Model { units: List<Int>, writers: List<List<Axis>>, order: Order }
data Shared { count: Nat, first: List<Int> }

fn Model.shared(self, a: [Axis], b: [Axis]) -> Shared? {
  var shared = Shared { count: Nat.from_u64(1), first: [] }
  for axis, unit in @units {
    others = progressions(b[axis])
    both =
      progressions(a[axis]).flat_map(one => others.filter_map(other => intersection(one, other)))
    shared.first.push(Int(try both.map(each => each.first).min()) * unit)
    positions = both.sum(each => (each.last - each.first) / each.stride + 1) * unit
    shared.count = shared.count.mul(Nat.from_u64(u64(positions)))
  }

  shared
}

fn Model.size(self, axes: [Axis]) -> Nat { @shared(axes, axes)?.count else Nat.zero() }

fn Model.selects(self, axes: [Axis], cell: [Int]) -> Bool {
  single = List.filled_by(cell.size, axis => run(cell[axis] / @units[axis], 1))
  @shared(axes, single) is not none
}

fn Model.scaled(self, axes: [Axis]) -> List<Axis> {
  List.filled_by(axes.size, at => Axis {
    start: axes[at].start * @units[at],
    spacing: axes[at].spacing * @units[at],
    block: axes[at].block * @units[at],
    count: axes[at].count,
    stop: axes[at].stop.map(stop => stop * @units[at]),
  })
}

fn cell_count(count: Nat) -> Text {
  if count == Nat.from_u64(1) { "1 cell" } else { "{count.decimal().with_commas()} cells" }
}

fn Shared.described(self) -> Text { "{cell_count(@count)}, first at {@first}" }

// A collision or a supplier.
data Entry { count: Nat, line: Text }

// With the largest first, each entry goes just above the first earlier one that's smaller.
fn Model.in_order(self, entries: [Entry]) -> List<Text> {
  var listed = List<Entry>()
  for entry in entries {
    smaller = listed.find_where(each => each.count.checked_sub(entry.count) is none)
    listed.insert(
      if @order is :largest_first and smaller is some(at) { at } else { listed.size },
      entry,
    )
  }

  listed.map(entry => entry.line)
}

fn Model.collision_lines(self) -> List<Text> {
  var pairs = List<Entry>()
  for first, axes in @writers {
    for second in first + 1..@writers.size {
      both = @shared(axes, @writers[second]) else continue
      pairs.push(Entry {
        count: both.count,
        line: "  w{first} and w{second} share {both.described()}",
      })
    }
  }

  var lines = @in_order(pairs)
  lines.insert(0, if lines.is_empty() { "Collisions: none" } else { "Collisions: {lines.size}" })
  lines
}

fn Model.is_contested(self, target: [Axis]) -> Bool {
  suppliers = @writers.filter(writer => @shared(target, writer) is not none)
  for at, first in suppliers {
    if suppliers[at + 1..].any(second => @shared(first, second) is not none) { return true }
  }

  false
}

// Any unwritten cell would do as the sample, so this checks the one in the report's section.
fn Model.gap_sentence(self, target: [Axis], section: Str) -> Text? {
  var missing = @size(target)
  for writer in @writers {
    if @shared(target, writer) is some(both) { missing = try missing.checked_sub(both.count) }
  }

  if missing.is_zero() { return none }

  sample = section.cut_text("such as [").1 else panic("there's no gap in: {section}")
  cell = sample.cut(']').0.split(',').map(each => each.trim().to_int() else panic("not a number"))
  expect cell.size == target.size and @selects(target, cell)
  expect not @writers.any(writer => @selects(writer, cell))

  at_least = if @is_contested(target) { "at least " } else { "" }
  "No writer for {at_least}{cell_count(missing)}, such as {cell}."
}

fn Model.reader_lines(self, name: Str, reader: [Axis], section: Str) -> List<Text> {
  var suppliers = List<Entry>()
  for at, writer in @writers {
    both = @shared(reader, writer) else continue
    suppliers.push(Entry { count: both.count, line: "  w{at} supplies {both.described()}" })
  }

  var lines: List<Text> = ["Reader {name}: {cell_count(@size(reader))}"]
  lines += @in_order(suppliers)
  if @is_contested(reader) {
    lines.push("  Some of these writers collide, so their counts may overlap and hide gaps.")
  }

  if @gap_sentence(reader, section) is some(sentence) { lines.push("  {sentence}") }
  lines
}

fn Model.verdict(self, array: [Axis], section: Str) -> Text {
  match (@is_contested(array), @gap_sentence(array, section)) {
    (false, none) => "full. Every cell has exactly one writer."
    (false, some(gaps)) => "not full. {gaps}"
    (true, none) => "not full. Writers collide, which may hide gaps."
    (true, some(gaps)) => "not full. Writers collide. {gaps}"
  }
}

// From 1 to `most`, with each number of digits about as likely as another.
fn any_size(edit rng: Rng, most: Int) -> Int { 1 + rng.below(min(most, 1 << rng.below(63))) }

fn all_or_some(edit rng: Rng, most: Int) -> Int { most - any_size(edit rng, most) + 1 }

// Either the blocks are few or they're short, so that there are few progressions.
fn random_axis(edit rng: Rng, length: Int) -> Axis {
  start = any_size(edit rng, length) - 1
  room = length - start
  if rng.below(30) == 0 { return Axis { ..run(start, 1), count: 0 } }
  if rng.below(2) == 0 {
    // Over 200 blocks are counted by the staircase.
    count = 1 + rng.below(min(room, if rng.below(2) == 0 { 3 } else { 400 }))
    spacing = 1 + rng.below(room / count)
    Axis { start, spacing, block: 1 + rng.below(spacing), count }
  } else {
    block = 1 + rng.below(min(room, 4))
    spacing = any_size(edit rng, room)
    Axis { start, spacing, block, count: all_or_some(edit rng, (room - block) / spacing + 1) }
  }
}

// A third of the workers have a stop, and those with short blocks may then have no count.
fn random_worker(edit rng: Rng, lengths: [Int]) -> List<Axis> {
  var axes = lengths.map(length => random_axis(edit rng, length))
  if rng.below(3) > 0 { return axes }

  drops_count = axes.all(axis => axis.block <= 4) and rng.below(2) == 0
  for at, length in lengths {
    axes[at].stop = all_or_some(edit rng, length)
    if rng.below(2) == 0 { axes[at].stop = rng.below(length) }
    if drops_count { axes[at].count = none }
  }

  axes
}

// Random selections never fit together, so this deals the array out to some writers.
fn dealt_writers(edit rng: Rng, lengths: [Int]) -> List<List<Axis>> {
  var writers: List<List<Axis>> = [[]]
  for length in lengths {
    hands = 1 + rng.below(min(length, 3))
    dealt = List.filled_by(hands, hand => {
      Axis { start: hand, spacing: hands, block: 1, count: (length - hand).ceil_div(hands) }
    })

    writers = writers.flat_map(axes => dealt.map(axis => axes + [axis]))
  }

  writers
}

// Returns the report, once it has been compared with the model's.
fn checked_report(seed: u64, order: Order) -> Text {
  var rng = random.new(seed)
  units = List.filled_by(1 + rng.below(3), _ => {
    if rng.below(2) == 0 { 1 } else { any_size(edit rng, 1 << 40) }
  })

  lengths = units.map(unit => all_or_some(edit rng, Int.max_value() / unit))
  var writers = if rng.below(2) == 0 { dealt_writers(edit rng, lengths) } else { [] }
  if writers.size > 0 and rng.below(3) == 0 { _ = writers.remove(rng.below(writers.size)) }
  for _ in 0..rng.below(4) { writers.push(random_worker(edit rng, lengths)) }

  rng.shuffle(edit writers)
  readers = List.filled_by(rng.below(3), _ => random_worker(edit rng, lengths))

  model = Model { units, writers, order }
  array = lengths.map(length => run(0, length))
  shape = model.scaled(array).map(axis => axis.block)
  input = plan_text(
    edit rng,
    shape,
    writers.map(axes => model.scaled(axes)),
    readers.map(axes => model.scaled(axes)),
  )
  var output = List<u8>()
  is_covered = report.write(plan.parse(input), order, piece => output.extend(piece))

  text = output.utf8_lossy()
  sections = text.trim_end().split_text("\n\n").list()
  expect sections.size == 3 + readers.size

  dimensions = shape.map(length => length.with_commas()).join(" x ")
  expect sections[0].lines()[0] == "Array: {dimensions} ({cell_count(model.size(array))})"
  expect sections[1] == model.collision_lines().join("\n")
  for at, reader in readers {
    expect sections[2 + at] == model.reader_lines("r{at}", reader, sections[2 + at]).join("\n")
  }

  last = sections[sections.size - 1]
  verdict = model.verdict(array, last)
  expect last == "Coverage: {verdict}"
  expect is_covered == verdict.starts_with("full")
  text
}

test "the report on a huge array is that of a model of progressions" (seed: u64) {
  _ = checked_report(seed, each(Order.all))
}

test "the huge plans lead to every kind of finding" {
  reports = List.filled_by(60, seed => checked_report(u64(seed), :as_planned)).join("")
  for finding in [
    " share ",
    " supplies ",
    "  Some of these writers collide",
    "  No writer for at least ",
    "Coverage: full.",
    "Coverage: not full. No writer",
    "Coverage: not full. Writers collide, which",
    "Coverage: not full. Writers collide. No writer",
  ] {
    expect reports.contains(finding)
  }
}

test "the largest overlaps are often not the first in the huge plans" {
  reordered = List.filled_by(60, seed => {
    checked_report(u64(seed), :largest_first) != checked_report(u64(seed), :as_planned)
  })

  expect reordered.count(differs => differs) >= 10
}
