part of plan

// Shows that the workers which are made from a line's fields are those that its words stand for.

spec fn is_complete(fields: Fields, field: Field, axes: Int) -> Bool {
  if fields.get(field) is some(numbers) { numbers.size == axes } else { true }
}

spec fn number_in(fields: Fields, field: Field, axis: Int) -> Natural? {
  (try fields.get(field)).get(axis)
}

spec fn gives_blocks(fields: Fields, axis_blocks: [Blocks]) -> Bool {
  is_complete(fields, :start, axis_blocks.size)
    and is_complete(fields, :spacing, axis_blocks.size)
    and is_complete(fields, :block, axis_blocks.size)
    and is_complete(fields, :count, axis_blocks.size)
    and is_complete(fields, :stop, axis_blocks.size)
    and every axis, blocks in axis_blocks {
      number_in(fields, :start, axis) is some(start)
        and blocks.start == start
        and blocks.spacing == number_in(fields, :spacing, axis)
        and blocks.block == number_in(fields, :block, axis)
        and blocks.count == number_in(fields, :count, axis)
        and blocks.stop == number_in(fields, :stop, axis)
    }
}

spec fn gives_grid(fields: Fields, axes: Int, found: Grid?) -> Bool {
  grid = found else return not fields.has(:grid) and not fields.has(:step)
  grid.sizes.size == axes and fields.get(:grid) == grid.sizes and fields.get(:step) == grid.steps
}

spec fn spells_blocks(words: [List<u8>], axis_blocks: [Blocks]) -> Bool {
  every axis, blocks in axis_blocks { meaning.blocks_on(words, axis, 0) == blocks }
}

spec fn spells_grid(words: [List<u8>], grid: Grid) -> Bool {
  every axis, size in grid.sizes {
    meaning.grid_size(words, axis) == size
      and meaning.field_number(words, "step", axis) == grid.steps[axis]
  }
}

spec fn follows(axes: [Pattern], axis_blocks: [Blocks]) -> Bool {
  axes.size == axis_blocks.size and every axis, blocks in axis_blocks {
    every position: Int {
      axes[axis].has(position) == (blocks.selects(position) and not is_idle(axis_blocks))
    }
  }
}

proof fn field_matches_words(fields: Fields, words: [Str], field: Field, axes: Int) {
  require are_fields_of(fields, words, words.size), axes >= 0, is_complete(fields, field, axes)
  claim meaning.words_for(words, field.name, axes) == words_used(fields, field)
  claim words.has(field.name) == fields.has(field)
  claim every axis in 0..axes {
    meaning.field_number(words, field.name, axis) == number_in(fields, field, axis)
  }
}

proof fn fields_match_words(fields: Fields, words: [Str], axis_blocks: [Blocks], found: Grid?) {
  require are_fields_of(fields, words, words.size), all_words_used(fields) == words.size
  require gives_blocks(fields, axis_blocks), gives_grid(fields, axis_blocks.size, found)
  claim meaning.words_in_fields(words, axis_blocks.size) == words.size
  claim words.has("grid") == (found is not none) and words.has("step") == (found is not none)
  claim spells_blocks(words, axis_blocks)
  claim if found is some(grid) { spells_grid(words, grid) }

  field_matches_words(fields, words, :start, axis_blocks.size)
  field_matches_words(fields, words, :spacing, axis_blocks.size)
  field_matches_words(fields, words, :block, axis_blocks.size)
  field_matches_words(fields, words, :count, axis_blocks.size)
  field_matches_words(fields, words, :stop, axis_blocks.size)
  field_matches_words(fields, words, :grid, axis_blocks.size)
  field_matches_words(fields, words, :step, axis_blocks.size)
}

spec fn spells_blocks_at(words: [List<u8>], place: [Natural], axis_blocks: [Blocks]) -> Bool {
  place.size == axis_blocks.size
    and every axis, blocks in axis_blocks { meaning.blocks_on(words, axis, place[axis]) == blocks }
}

proof fn described(words: [List<u8>], place: [Natural], axis_blocks: [Blocks], axes: [Pattern]) {
  require spells_blocks_at(words, place, axis_blocks), follows(axes, axis_blocks)
  claim meaning.describes(words, place, axes)
}

proof fn one_member(words: [List<u8>], axis: Int, axes: Int) {
  require not words.has("grid"), axis >= 0
  decreases axes - axis
  claim meaning.members_from(words, axis, axes) == 1

  if axis < axes { one_member(words, axis + 1, axes) }
}

proof fn lone_worker_matches_words(
  name: [u8],
  words: [List<u8>],
  axis_blocks: [Blocks],
  worker: Worker,
) {
  require not words.has("grid"), spells_blocks(words, axis_blocks)
  require worker.name == name, follows(worker.selection, axis_blocks)
  claim meaning.members_from(words, 0, axis_blocks.size) == 1
  claim meaning.are_members(name, words, axis_blocks.size, [worker])

  one_member(words, 0, axis_blocks.size)
  place = meaning.place_in_grid(words, 0, axis_blocks.size)
  described(words, place, axis_blocks, worker.selection)
}

proof fn members_by_axes(words: [List<u8>], grid: Grid, axis: Int) {
  require spells_grid(words, grid), 0 <= axis <= grid.sizes.size
  decreases grid.sizes.size - axis
  claim meaning.members_from(words, axis, grid.sizes.size) == array_size(grid.sizes[axis..]) > 0

  if axis < grid.sizes.size { members_by_axes(words, grid, axis + 1) }
}

proof fn place_matches_words(words: [List<u8>], grid: Grid, member: Natural, place: [Natural]) {
  require spells_grid(words, grid), grid.is_place_of(place, member)
  claim place == meaning.place_in_grid(words, member, place.size)

  prove every axis in 0..place.size {
    meaning.number_on(words, member, axis, place.size) == place[axis]
  } by {
    members_by_axes(words, grid, axis + 1)
  }
}

proof fn moved_matches_words(
  words: [List<u8>],
  axis_blocks: [Blocks],
  grid: Grid,
  place: [Natural],
  moved: [Blocks],
) {
  require spells_blocks(words, axis_blocks), spells_grid(words, grid)
  require moved.size == axis_blocks.size == place.size == grid.sizes.size
  require every axis, blocks in axis_blocks {
    blocks.start <= Int.max_value() and moved[axis] == grid.moved(blocks, axis, place[axis])
  }

  claim spells_blocks_at(words, place, moved)
}
