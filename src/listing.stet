// What the words of a plan mean. This is the standard that the parser is proved against, so it
// shares no code with it, and none of it is built.
import ./pattern { Blocks, Natural, Pattern }
import ./plan { Plan, Worker }

// The number that a word spells without its underscores, if any.
pub spec fn number(word: [u8]) -> Natural? { word.filter(c => c != '_').parse_digits(10) }

pub spec fn place_of(words: [List<u8>], field: [u8]) -> Int { words.find(field) else words.size }

// A field's name is followed by its number for each axis.
pub spec fn listed(words: [List<u8>], field: [u8], axis: Int) -> Natural? {
  number(try words.get(place_of(words, field) + 1 + axis))
}

// How many words a field takes up. One that's given has a number for each axis.
pub spec fn words_for(words: [List<u8>], field: [u8], axes: Int) -> Int? {
  if not words.has(field) { return 0 }
  if every axis in 0..axes { listed(words, field, axis) is not none } { 1 + axes } else { none }
}

pub spec fn words_in_fields(words: [List<u8>], axes: Int) -> Int? {
  (try words_for(words, "start", axes))
    + (try words_for(words, "spacing", axes))
    + (try words_for(words, "block", axes))
    + (try words_for(words, "count", axes))
    + (try words_for(words, "stop", axes))
}

pub spec fn blocks_on(words: [List<u8>], axis: Int) -> Blocks? {
  count = listed(words, "count", axis)
  stop = listed(words, "stop", axis)
  if count is none and stop is none { return none }
  Blocks {
    start: try listed(words, "start", axis),
    spacing: try listed(words, "spacing", axis),
    block: try listed(words, "block", axis),
    count,
    stop,
  }
}

pub spec fn is_idle(words: [List<u8>], axes: Int) -> Bool {
  any axis in 0..axes { blocks_on(words, axis) is some(blocks) and blocks.is_empty() }
}

// `words` are those after a worker's name. They have its fields, and nothing else. An idle worker
// has no cell, so it has no position on any axis.
pub spec fn describes(words: [List<u8>], axes: [Pattern]) -> Bool {
  words_in_fields(words, axes.size) == words.size and every axis, pattern in axes {
    blocks_on(words, axis) is some(blocks) and every position: Int {
      pattern.has(position) == (blocks.selects(position) and not is_idle(words, axes.size))
    }
  }
}

// A line's words, up to any comment.
pub spec fn words_of(line: [u8]) -> List<List<u8>> { line[..line.find_or_end('#')].word_list() }

// The words of each line, after any byte order mark.
pub spec fn lines_of(input: [u8]) -> List<List<List<u8>>> {
  (input.strip_prefix([0xef, 0xbb, 0xbf]) else input).parts('\n').map(line => words_of(line))
}

pub spec fn begins_with(words: [List<u8>], keyword: [u8]) -> Bool {
  words.size > 0 and words[0] == keyword
}

// There's a worker for each line that begins with `role`, in the same order, and no other.
pub spec fn lists(lines: [List<List<u8>>], role: [u8], workers: [Worker]) -> Bool {
  own = lines.filter(words => begins_with(words, role))
  own.size == workers.size and every at, worker in workers {
    own[at].size >= 2 and own[at][1] == worker.name and describes(own[at][2..], worker.selection)
  }
}

pub spec fn gives_shape(words: [List<u8>], shape: [Natural]) -> Bool {
  words.size == 1 + shape.size and every axis, length in shape { length == number(words[1 + axis]) }
}

// The plan has all that the lines say, and no line with a word is left out.
pub spec fn spells(lines: [List<List<u8>>], plan: Plan) -> Bool {
  arrays = lines.filter(words => begins_with(words, "array"))
  arrays.size == 1
    and gives_shape(arrays[0], plan.shape)
    and lists(lines, "writer", plan.writers)
    and lists(lines, "reader", plan.readers)
    and lines.count(words => words.size > 0) == 1 + plan.writers.size + plan.readers.size
}
