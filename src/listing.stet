// What the words of a plan mean. This is the standard that the parser is proved against, so it
// shares no code with it, and none of it is built.
import ./pattern { Blocks, Natural, Pattern }

// The number that a word spells, without its underscores.
pub spec fn number(word: [u8]) -> Natural { word.filter(c => c != '_').parse_digits(10) else 0 }

pub spec fn place_of(words: [List<u8>], field: [u8]) -> Int { words.find(field) else words.size }

// A field's name is followed by its number for each axis.
pub spec fn listed(words: [List<u8>], field: [u8], axis: Int) -> Natural {
  number(words.get(place_of(words, field) + 1 + axis) else [])
}

pub spec fn blocks_on(words: [List<u8>], axis: Int) -> Blocks {
  Blocks {
    start: listed(words, "start", axis),
    spacing: listed(words, "spacing", axis),
    block: listed(words, "block", axis),
    count: listed(words, "count", axis),
  }
}

// `words` are those after a worker's name. They have the four fields, and nothing else.
pub spec fn describes(words: [List<u8>], axes: [Pattern]) -> Bool {
  words.size == 4 * (1 + axes.size) and every axis, pattern in axes {
    every position: Int {
      pattern.has(position) == blocks_on(words, axis).selects(position)
    }
  }
}
