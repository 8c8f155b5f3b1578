part of plan

spec fn words_used(fields: Fields, field: Field) -> Int {
  if fields.get(field) is some(numbers) { 1 + numbers.size } else { 0 }
}

spec fn all_words_used(fields: Fields) -> Int {
  words_used(fields, :start)
    + words_used(fields, :spacing)
    + words_used(fields, :block)
    + words_used(fields, :count)
    + words_used(fields, :stop)
    + words_used(fields, :grid)
    + words_used(fields, :step)
}

proof fn one_more_word(before: Fields, after: Fields, field: Field) {
  require words_used(after, field) == words_used(before, field) + 1
  require every other: Field { other == field or after.get(other) == before.get(other) }
  claim all_words_used(after) == all_words_used(before) + 1
}

// `fields` has what the first `done` words say.
spec fn are_fields_of(fields: Fields, words: [Str], done: Int) -> Bool {
  every field: Field {
    if fields.get(field) is some(numbers) {
      meaning.place_of(words, field.name) < done and every axis, number in numbers {
        number == meaning.field_number(words, field.name, axis)
      }
    } else {
      meaning.place_of(words, field.name) >= done
    }
  }
}

proof fn without_underscores(word: [u8]) {
  decreases word.size
  claim word.replace("_", "") == word.filter(c => c != '_')

  if word.find_bytes("_") is some(at) {
    without_underscores(word[at + 1..])
    prove word[..at].filter(c => c != '_') == word[..at]
  }
}

// Unlike a Cell, its coordinates may be past 2^63, as a worker's can.
spec data Point { cell: List<Int> }

// The worker selects a cell that isn't in the array.
spec fn reaches_outside(axis_blocks: [Blocks], shape: [Natural]) -> Bool {
  any point: Point {
    takes(axis_blocks, point.cell) and not is_inside(shape, point.cell)
  }
}

spec fn takes(axis_blocks: [Blocks], cell: [Int]) -> Bool {
  cell.size == axis_blocks.size and every axis, blocks in axis_blocks { blocks.selects(cell[axis]) }
}

spec fn is_idle(axis_blocks: [Blocks]) -> Bool {
  any blocks in axis_blocks { blocks.is_empty() }
}

spec fn last_cell(axis_blocks: [Blocks]) -> List<Int> {
  axis_blocks.map(blocks => blocks.last() else 0)
}

proof fn outside_on_one_axis(axis_blocks: [Blocks], shape: [Natural]) {
  require axis_blocks.size == shape.size
  claim reaches_outside(axis_blocks, shape)
    == ((every blocks in axis_blocks { blocks.last() is not none })
      and any axis, blocks in axis_blocks { blocks.last() is some(last) and last >= shape[axis] })

  if every blocks in axis_blocks { blocks.last() is not none } {
    corner = Point { cell: last_cell(axis_blocks) }
    prove takes(axis_blocks, corner.cell)
    prove if not is_inside(shape, corner.cell) { reaches_outside(axis_blocks, shape) }
  }
}

spec fn has_read(so_far: Plan?, lines: [List<List<u8>>]) -> Bool {
  if so_far is some(plan) {
    meaning.spells(lines, plan)
  } else {
    every words in lines { words.size == 0 }
  }
}

spec fn adds_workers(before: [Worker], after: [Worker], words: [List<u8>], axes: Int) -> Bool {
  after.size >= before.size
    and after[..before.size] == before
    and words.size >= 2
    and meaning.stands_for(words[1], words[2..], axes, after[before.size..])
}

spec fn adds_line(before: Plan?, after: Plan?, words: [List<u8>]) -> Bool {
  if words.size == 0 { return after == before }
  plan = after else return false
  earlier = before
    else return words[0] == "array"
      and meaning.gives_shape(words, plan.shape)
      and plan.writers.size == 0
      and plan.readers.size == 0
  plan.shape == earlier.shape
    and if words[0] == "writer" {
      adds_workers(earlier.writers, plan.writers, words, plan.shape.size)
        and plan.readers == earlier.readers
    } else {
      words[0] == "reader"
        and adds_workers(earlier.readers, plan.readers, words, plan.shape.size)
        and plan.writers == earlier.writers
    }
}

proof fn one_more_line(before: Plan?, after: Plan?, lines: [List<List<u8>>], words: [List<u8>]) {
  require has_read(before, lines), adds_line(before, after, words)
  claim has_read(after, lines + [words])
}
