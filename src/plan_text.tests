// Describes workers, and writes plans of them, for the tests that compare the program with a model.
import random { Rng }

pub data Axis { start: Int, spacing: Int, block: Int, count: Int?, stop: Int? = none }

// A single block.
pub fn run(start: Int, length: Int) -> Axis { Axis { start, spacing: 1, block: length, count: 1 } }

// A box is a worker with a `run` of at least one position on each axis.
pub fn boxes_meet(a: [Axis], b: [Axis]) -> Bool {
  for at, first in a {
    second = b[at]
    if first.start >= second.start + second.block or second.start >= first.start + first.block {
      return false
    }
  }

  true
}

// The writers are named w0, w1 and so on, and the readers r0, r1 and so on. The layout is random,
// so every way of writing a valid plan has to be accepted.
pub fn plan_text(
  edit rng: Rng,
  shape: [Int],
  writers: [List<Axis>],
  readers: [List<Axis>],
) -> Text {
  var text = line(edit rng, ["array", numbers(edit rng, shape)]), written = 0, read = 0
  while written < writers.size or read < readers.size {
    if read == readers.size or (written < writers.size and rng.below(2) == 0) {
      text += worker_line(edit rng, "writer w{written}", writers[written])
      written += 1
    } else {
      text += worker_line(edit rng, "reader r{read}", readers[read])
      read += 1
    }
  }

  if rng.below(2) == 0 { text } else { text.trim_end() }
}

// `extra` has any further fields, such as a grid's.
pub fn worker_line(edit rng: Rng, worker: Text, axes: [Axis], extra: List<Text> = []) -> Text {
  var fields: List<Text> = [
    "start {numbers(edit rng, axes.map(axis => axis.start))}",
    "spacing {numbers(edit rng, axes.map(axis => axis.spacing))}",
    "block {numbers(edit rng, axes.map(axis => axis.block))}",
  ]

  counts = axes.filter_map(axis => axis.count)
  if counts.size > 0 { fields.push("count {numbers(edit rng, counts)}") }
  stops = axes.filter_map(axis => axis.stop)
  if stops.size > 0 { fields.push("stop {numbers(edit rng, stops)}") }

  fields += extra
  rng.shuffle(edit fields)
  fields.insert(0, worker)
  line(edit rng, fields)
}

pub fn numbers(edit rng: Rng, values: [Int]) -> Text {
  values
    .map(value => match rng.below(4) {
      0 => value.with_commas().replace(",", "_")
      1 => "0{value}"
      else => "{value}"
    })
    .join(" ")
}

const separators: List<Text> = [" ", "   ", "\t"]
const endings: List<Text> = ["\n", "\r\n", " \n\n  ", "# writer x\n", "\n# array 1\r\n"]

fn line(edit rng: Rng, parts: [Text]) -> Text {
  parts.join(separators[rng.below(separators.size)]) + endings[rng.below(endings.size)]
}
