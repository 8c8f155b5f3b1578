part of plan

// Shows that the workers which are made from a line's fields are those that its words stand for.

spec fn is_complete(fields: Fields, field: Field, axes: Int) -> Bool {
  if fields.get(field) is some(numbers) { numbers.size == axes } else { true }
}

spec fn number_in(fields: Fields, field: Field, axis: Int) -> Natural? {
  (try fields.get(field)).get(axis)
}

spec fn gives_blocks(fields: Fields, listed: [Blocks]) -> Bool {
  is_complete(fields, :start, listed.size)
    and is_complete(fields, :spacing, listed.size)
    and is_complete(fields, :block, listed.size)
    and is_complete(fields, :count, listed.size)
    and is_complete(fields, :stop, listed.size)
    and every axis, blocks in listed {
      number_in(fields, :start, axis) is some(start)
        and blocks.start == start
        and blocks.spacing == number_in(fields, :spacing, axis)
        and blocks.block == number_in(fields, :block, axis)
        and blocks.count == number_in(fields, :count, axis)
        and blocks.stop == number_in(fields, :stop, axis)
    }
}

spec fn gives_grid(fields: Fields, axes: Int, found: Grid?) -> Bool {
  grid = found else return not fields.has(:grid) and not fields.has(:step)
  grid.sizes.size == axes and fields.get(:grid) == grid.sizes and fields.get(:step) == grid.steps
}

spec fn lists_blocks(words: [List<u8>], listed: [Blocks]) -> Bool {
  every axis, blocks in listed { listing.blocks_on(words, axis, 0) == blocks }
}

spec fn lists_grid(words: [List<u8>], grid: Grid) -> Bool {
  every axis, size in grid.sizes {
    listing.grid_size(words, axis) == size
      and listing.listed(words, "step", axis) == grid.steps[axis]
  }
}

spec fn follows(axes: [Pattern], listed: [Blocks]) -> Bool {
  axes.size == listed.size and every axis, blocks in listed {
    every position: Int {
      axes[axis].has(position) == (blocks.selects(position) and not is_idle(listed))
    }
  }
}

proof fn field_is_listed(fields: Fields, words: [Str], field: Field, axes: Int) {
  require are_fields_of(fields, words, words.size), axes >= 0, is_complete(fields, field, axes)
  claim listing.words_for(words, field.name, axes) == words_used(fields, field)
  claim words.has(field.name) == fields.has(field)
  claim every axis in 0..axes {
    listing.listed(words, field.name, axis) == number_in(fields, field, axis)
  }
}

proof fn fields_are_listed(fields: Fields, words: [Str], listed: [Blocks], found: Grid?) {
  require are_fields_of(fields, words, words.size), all_words_used(fields) == words.size
  require gives_blocks(fields, listed), gives_grid(fields, listed.size, found)
  claim listing.words_in_fields(words, listed.size) == words.size
  claim words.has("grid") == (found is not none) and words.has("step") == (found is not none)
  claim lists_blocks(words, listed)
  claim if found is some(grid) { lists_grid(words, grid) }

  field_is_listed(fields, words, :start, listed.size)
  field_is_listed(fields, words, :spacing, listed.size)
  field_is_listed(fields, words, :block, listed.size)
  field_is_listed(fields, words, :count, listed.size)
  field_is_listed(fields, words, :stop, listed.size)
  field_is_listed(fields, words, :grid, listed.size)
  field_is_listed(fields, words, :step, listed.size)
}

spec fn lists_at(words: [List<u8>], place: [Natural], listed: [Blocks]) -> Bool {
  place.size == listed.size
    and every axis, blocks in listed { listing.blocks_on(words, axis, place[axis]) == blocks }
}

proof fn described(words: [List<u8>], place: [Natural], listed: [Blocks], axes: [Pattern]) {
  require lists_at(words, place, listed), follows(axes, listed)
  claim listing.describes(words, place, axes)
}

proof fn one_member(words: [List<u8>], axis: Int, axes: Int) {
  require not words.has("grid"), axis >= 0
  decreases axes - axis
  claim listing.members_from(words, axis, axes) == 1

  if axis < axes { one_member(words, axis + 1, axes) }
}

proof fn lone_worker(name: [u8], words: [List<u8>], listed: [Blocks], worker: Worker) {
  require not words.has("grid"), lists_blocks(words, listed)
  require worker.name == name, follows(worker.selection, listed)
  claim listing.members_from(words, 0, listed.size) == 1
  claim listing.are_members(name, words, listed.size, [worker])

  one_member(words, 0, listed.size)
  place = listing.place_in_grid(words, 0, listed.size)
  described(words, place, listed, worker.selection)
}

proof fn members_by_axes(words: [List<u8>], grid: Grid, axis: Int) {
  require lists_grid(words, grid), 0 <= axis <= grid.sizes.size
  decreases grid.sizes.size - axis
  claim listing.members_from(words, axis, grid.sizes.size) == array_size(grid.sizes[axis..]) > 0

  if axis < grid.sizes.size { members_by_axes(words, grid, axis + 1) }
}

proof fn place_is_listed(words: [List<u8>], grid: Grid, member: Natural, place: [Natural]) {
  require lists_grid(words, grid), grid.is_place_of(place, member)
  claim place == listing.place_in_grid(words, member, place.size)

  prove every axis in 0..place.size {
    listing.number_on(words, member, axis, place.size) == place[axis]
  } by {
    members_by_axes(words, grid, axis + 1)
  }
}

proof fn moved_is_listed(
  words: [List<u8>],
  listed: [Blocks],
  grid: Grid,
  place: [Natural],
  moved: [Blocks],
) {
  require lists_blocks(words, listed), lists_grid(words, grid)
  require moved.size == listed.size == place.size == grid.sizes.size
  require every axis, blocks in listed {
    blocks.start <= Int.max_value() and moved[axis] == grid.moved(blocks, axis, place[axis])
  }

  claim lists_at(words, place, moved)
}
