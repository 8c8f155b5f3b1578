// What the words of a plan mean. This is the standard that the parser is proved against, so it
// shares no code with it, and none of it is built.
import ./pattern { Blocks, Natural, Pattern }
import ./plan { Plan, Worker }

// The number that a word spells without its underscores, if any.
pub spec fn number(word: [u8]) -> Natural? { word.filter(c => c != '_').parse_digits(10) }

pub spec fn place_of(words: [List<u8>], field: [u8]) -> Int { words.find(field) else words.size }

// A field's name is followed by its number for each axis.
pub spec fn field_number(words: [List<u8>], field: [u8], axis: Int) -> Natural? {
  number(try words.get(place_of(words, field) + 1 + axis))
}

// How many words a field takes up. One that's given has a number for each axis.
pub spec fn words_for(words: [List<u8>], field: [u8], axes: Int) -> Int? {
  if not words.has(field) { return 0 }
  if every axis in 0..axes { field_number(words, field, axis) is not none } {
    1 + axes
  } else {
    none
  }
}

pub spec fn words_in_fields(words: [List<u8>], axes: Int) -> Int? {
  (try words_for(words, "start", axes))
    + (try words_for(words, "spacing", axes))
    + (try words_for(words, "block", axes))
    + (try words_for(words, "count", axes))
    + (try words_for(words, "stop", axes))
    + (try words_for(words, "grid", axes))
    + (try words_for(words, "step", axes))
}

// A line with no grid stands for one worker, like a grid of 1 on each axis.
pub spec fn grid_size(words: [List<u8>], axis: Int) -> Int {
  field_number(words, "grid", axis) else 1
}

// The product of the grid's numbers, from `axis` on.
pub spec fn members_from(words: [List<u8>], axis: Int, axes: Int) -> Int {
  decreases axes - axis

  if axis >= axes { 1 } else { grid_size(words, axis) * members_from(words, axis + 1, axes) }
}

// A member's number on an axis. The last axis changes fastest.
pub spec fn number_on(words: [List<u8>], member: Int, axis: Int, axes: Int) -> Natural? {
  stride = members_from(words, axis + 1, axes)
  size = grid_size(words, axis)
  if member < 0 or stride <= 0 or size <= 0 { none } else { member / stride % size }
}

// The blocks that a worker takes along an axis, if it has this number on it.
pub spec fn blocks_on(words: [List<u8>], axis: Int, number: Natural) -> Blocks? {
  count = field_number(words, "count", axis)
  stop = field_number(words, "stop", axis)
  if count is none and stop is none { return none }
  Blocks {
    start: (try field_number(words, "start", axis))
      + number * (field_number(words, "step", axis) else 0),
    spacing: try field_number(words, "spacing", axis),
    block: try field_number(words, "block", axis),
    count,
    stop,
  }
}

pub spec fn is_idle(words: [List<u8>], place: [Natural]) -> Bool {
  any axis, number in place {
    blocks_on(words, axis, number) is some(blocks) and blocks.is_empty()
  }
}

// An idle worker has no cell, so it has no position on any axis.
pub spec fn describes(words: [List<u8>], place: [Natural], axes: [Pattern]) -> Bool {
  place.size == axes.size and every axis, pattern in axes {
    blocks_on(words, axis, place[axis]) is some(blocks) and every position: Int {
      pattern.has(position) == (blocks.selects(position) and not is_idle(words, place))
    }
  }
}

pub spec fn place_in_grid(words: [List<u8>], member: Int, axes: Int) -> List<Natural> {
  range_list(0, axes).map(axis => number_on(words, member, axis, axes) else 0)
}

pub spec fn name_at(words: [List<u8>], name: [u8], place: [Natural]) -> List<u8> {
  if not words.has("grid") { return name }
  name + "[" + place.map(number => "{number}").join(",") + "]"
}

// The workers are the line's first members, in order.
pub spec fn are_members(name: [u8], words: [List<u8>], axes: Int, workers: [Worker]) -> Bool {
  every member, worker in workers {
    worker.name == name_at(words, name, place_in_grid(words, member, axes))
      and describes(words, place_in_grid(words, member, axes), worker.selection)
  }
}

// `words` are those after the name on a line. They have its fields, and nothing else.
pub spec fn stands_for(name: [u8], words: [List<u8>], axes: Int, workers: [Worker]) -> Bool {
  words_in_fields(words, axes) == words.size
    and words.has("grid") == words.has("step")
    and workers.size == members_from(words, 0, axes)
    and workers.size > 0
    and are_members(name, words, axes, workers)
}

// A line's words, up to any comment.
pub spec fn words_of(line: [u8]) -> List<List<u8>> { line[..line.find_or_end('#')].word_list() }

// The words of each line, after any byte order mark.
pub spec fn lines_of(input: [u8]) -> List<List<List<u8>>> {
  (input.strip_prefix([0xef, 0xbb, 0xbf]) else input).parts('\n').map(line => words_of(line))
}

pub spec fn begins_with(words: [List<u8>], keyword: [u8]) -> Bool {
  words.size > 0 and words[0] == keyword
}

// The workers are those that the lines which begin with `role` stand for, in order, and no other.
pub spec fn gives_workers(
  lines: [List<List<u8>>],
  role: [u8],
  axes: Int,
  workers: [Worker],
) -> Bool {
  last = lines.last() else return workers.size == 0
  earlier = lines[..lines.size - 1]
  if not begins_with(last, role) { return gives_workers(earlier, role, axes, workers) }
  if last.size < 2 { return false }
  first = workers.size - members_from(last[2..], 0, axes)
  0 <= first <= workers.size
    and gives_workers(earlier, role, axes, workers[..first])
    and stands_for(last[1], last[2..], axes, workers[first..])
}

pub spec fn gives_shape(words: [List<u8>], shape: [Natural]) -> Bool {
  words.size == 1 + shape.size and every axis, length in shape { length == number(words[1 + axis]) }
}

// The plan has all that the lines say, and no line with a word is left out.
pub spec fn spells(lines: [List<List<u8>>], plan: Plan) -> Bool {
  arrays = lines.filter(words => begins_with(words, "array"))
  arrays.size == 1
    and gives_shape(arrays[0], plan.shape)
    and gives_workers(lines, "writer", plan.shape.size, plan.writers)
    and gives_workers(lines, "reader", plan.shape.size, plan.readers)
    and every words in lines {
      words.size == 0 or words[0] == "array" or words[0] == "writer" or words[0] == "reader"
    }
}
