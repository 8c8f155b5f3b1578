part of selection

pub proof fn cells_are_selected(axes: [Pattern]) {
  claim every cell in cells(axes) { selects(axes, cell) }

  if axes.size > 0 { cells_are_selected(axes[1..]) }
}

pub proof fn selected_is_in_cells(axes: [Pattern], cell: [Int]) {
  require selects(axes, cell)
  claim cells(axes).has(cell)

  if axes.size > 0 {
    selected_is_in_cells(axes[1..], cell[1..])
    prove range_list(0, axes[0].end)[cell[0]] == cell[0]
    rows_have(axes[0].positions(), cells(axes[1..]), cell[0], cell[1..])
  }
}

proof fn rows_have(positions: [Int], rests: [List<Int>], first: Int, others: [Int]) {
  require positions.has(first), rests.has(others)
  claim positions.flat_map(position => rests.map(rest => [position] + rest)).has([first] + others)

  if positions[positions.size - 1] != first {
    rows_have(positions[..positions.size - 1], rests, first, others)
  }
}

pub proof fn sharing_is_meeting(a: [Pattern], b: [Pattern], cell: [Int]) {
  claim if selects(a, cell) and selects(b, cell) { meet(a, b) }

  if selects(a, cell) { selected_is_in_cells(a, cell) }
}

proof fn apart_on_one_axis(a: [Pattern], b: [Pattern], axis: Int) {
  require 0 <= axis < a.size, a.size == b.size
  require every position: Int { not (a[axis].has(position) and b[axis].has(position)) }
  claim not meet(a, b)

  cells_are_selected(a)
}

pub proof fn shared_by_axes(a: [Pattern], b: [Pattern]) {
  require a.size > 0, b.size > 0
  claim shared(a, b)
    == a[0].positions().count(position => b[0].has(position)) * shared(a[1..], b[1..])

  rows_shared(b, a[0].positions(), cells(a[1..]))
}

proof fn rows_shared(b: [Pattern], positions: [Int], rests: [List<Int>]) {
  require b.size > 0
  claim positions
      .flat_map(position => rests.map(rest => [position] + rest))
      .count(cell => selects(b, cell))
    == positions.count(position => b[0].has(position)) * rests.count(rest => selects(b[1..], rest))

  if positions.last() is some(last) {
    rows_shared(b, positions[..positions.size - 1], rests)
    row_shared(b, last, rests)
  }
}

proof fn row_shared(b: [Pattern], position: Int, rests: [List<Int>]) {
  require b.size > 0
  claim rests.map(rest => [position] + rest).count(cell => selects(b, cell))
    == if b[0].has(position) { rests.count(rest => selects(b[1..], rest)) } else { 0 }

  if rests.last() is some(last) { row_shared(b, position, rests[..rests.size - 1]) }
}

proof fn position_once(pattern: Pattern, position: Int, limit: Int) {
  require limit >= 0
  claim range_list(0, limit).filter(each => pattern.has(each)).count(each => each == position)
    == Int(position < limit and pattern.has(position))

  if limit > 0 { position_once(pattern, position, limit - 1) }
}

proof fn rows_count(positions: [Int], rests: [List<Int>], cell: [Int]) {
  require cell.size > 0
  claim positions
      .flat_map(position => rests.map(rest => [position] + rest))
      .count(each => each == cell)
    == positions.count(each => each == cell[0]) * rests.count(each => each == cell[1..])

  if positions.last() is some(last) { rows_count(positions[..positions.size - 1], rests, cell) }
}

proof fn size_of_whole(axes: [Pattern], shape: [Natural]) {
  require is_whole(axes, shape)
  claim cells(axes).size == array_size(shape)

  if axes.size > 0 {
    size_of_whole(axes[1..], shape[1..])
    prove axes[0].positions().size == shape[0]
    rows_size(axes[0].positions(), cells(axes[1..]))
  }
}

proof fn rows_size(positions: [Int], rests: [List<Int>]) {
  claim positions.flat_map(position => rests.map(rest => [position] + rest)).size
    == positions.size * rests.size

  if positions.size > 0 { rows_size(positions[..positions.size - 1], rests) }
}

pub proof fn shared_with_whole(array: [Pattern], axes: [Pattern], shape: [Natural]) {
  require is_whole(array, shape), fits(axes, shape)
  claim shared(array, axes) == cells(axes).size

  if axes.size > 0 {
    shared_with_whole(array[1..], axes[1..], shape[1..])
    shared_by_axes(array, axes)
    rows_size(axes[0].positions(), cells(axes[1..]))
    positions_in_whole(array[0], axes[0], shape[0])
  }
}

proof fn positions_in_whole(axis: Pattern, pattern: Pattern, limit: Int) {
  require limit >= 0, every position in 0..limit { axis.has(position) }
  claim range_list(0, limit).filter(each => axis.has(each)).count(each => pattern.has(each))
    == range_list(0, min(limit, pattern.end)).filter(each => pattern.has(each)).size

  if limit > 0 { positions_in_whole(axis, pattern, limit - 1) }
}
