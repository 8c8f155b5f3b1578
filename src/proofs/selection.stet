part of selection

proof fn selects_by_axes(axes: [Pattern], position: Int, rest: [Int]) {
  require axes.size > 0
  claim selects(axes, [position] + rest) == (axes[0].has(position) and selects(axes[1..], rest))

  cell = [position] + rest
  prove every axis in 0..rest.size { cell[axis + 1] == rest[axis] }
  prove cell[0] == position
}

pub proof fn cells_are_selected(axes: [Pattern]) {
  claim every cell in cells(axes) { selects(axes, cell) }

  if axes.size > 0 {
    cells_are_selected(axes[1..])
    rows_are_selected(axes, axes[0].positions(), cells(axes[1..]))
  }
}

proof fn rows_are_selected(axes: [Pattern], positions: [Int], rests: [List<Int>]) {
  require axes.size > 0
  require every position in positions { axes[0].has(position) }
  require every rest in rests { selects(axes[1..], rest) }
  claim every cell in positions.flat_map(position => rests.map(rest => [position] + rest)) {
    selects(axes, cell)
  }

  if positions.last() is some(last) {
    rows_are_selected(axes, positions[..positions.size - 1], rests)
    prove every rest in rests { selects(axes, [last] + rest) } by {
      selects_by_axes(axes, last, rest)
    }
  }
}

pub proof fn selected_is_in_cells(axes: [Pattern], cell: [Int]) {
  require selects(axes, cell)
  claim cells(axes).has(cell)

  if axes.size > 0 {
    prove cell == [cell[0]] + cell[1..]
    selects_by_axes(axes, cell[0], cell[1..])
    selected_is_in_cells(axes[1..], cell[1..])
    prove range_list(0, axes[0].end)[cell[0]] == cell[0]
    prove axes[0].positions().has(cell[0])
    rows_have(axes[0].positions(), cells(axes[1..]), cell[0], cell[1..])
  }
}

proof fn rows_have(positions: [Int], rests: [List<Int>], first: Int, others: [Int]) {
  require positions.has(first), rests.has(others)
  claim positions.flat_map(position => rests.map(rest => [position] + rest)).has([first] + others)

  if positions[positions.size - 1] != first {
    rows_have(positions[..positions.size - 1], rests, first, others)
  } else {
    prove rests.map(rest => [first] + rest).has([first] + others)
  }
}

pub proof fn sharing_is_meeting(a: [Pattern], b: [Pattern], cell: [Int]) {
  claim if selects(a, cell) and selects(b, cell) { meet(a, b) }

  if selects(a, cell) { selected_is_in_cells(a, cell) }
}

proof fn apart_on_one_axis(a: [Pattern], b: [Pattern], axis: Int) {
  require 0 <= axis < a.size, a.size == b.size
  require every position: Int { not (a[axis].has(position) and b[axis].has(position)) }
  claim not meet(a, b)

  cells_are_selected(a)
  prove every cell in cells(a) { not selects(b, cell) } by { prove a[axis].has(cell[axis]) }
}

pub proof fn shared_by_axes(a: [Pattern], b: [Pattern]) {
  require a.size > 0, b.size > 0
  claim shared(a, b)
    == a[0].positions().count(position => b[0].has(position)) * shared(a[1..], b[1..])

  rows_shared(b, a[0].positions(), cells(a[1..]))
}

proof fn rows_shared(b: [Pattern], positions: [Int], rests: [List<Int>]) {
  require b.size > 0
  claim positions
      .flat_map(position => rests.map(rest => [position] + rest))
      .count(cell => selects(b, cell))
    == positions.count(position => b[0].has(position)) * rests.count(rest => selects(b[1..], rest))

  if positions.last() is some(last) {
    rows_shared(b, positions[..positions.size - 1], rests)
    row_shared(b, last, rests)
  }
}

proof fn row_shared(b: [Pattern], position: Int, rests: [List<Int>]) {
  require b.size > 0
  claim rests.map(rest => [position] + rest).count(cell => selects(b, cell))
    == if b[0].has(position) { rests.count(rest => selects(b[1..], rest)) } else { 0 }

  if rests.last() is some(last) {
    row_shared(b, position, rests[..rests.size - 1])
    selects_by_axes(b, position, last)
  }
}
