// A selection has a pattern for each axis, and takes every cell whose coordinates are all in them.
part proofs/selection

import big { Nat }
import ./pattern { Natural, Pattern }
import ./walk

pub type Selection = List<Pattern>
pub type Cell = List<Int>

pub spec fn selects(axes: [Pattern], cell: [Int]) -> Bool {
  cell.size == axes.size and every axis in 0..axes.size { axes[axis].has(cell[axis]) }
}

// Lists each selected cell once. Claims about counts are stated over this list, which is never
// built.
pub spec fn cells(axes: [Pattern]) -> List<List<Int>> {
  if axes.size == 0 { return [[]] }
  axes[0].positions().flat_map(position => cells(axes[1..]).map(rest => [position] + rest))
}

// Every count rests on this: `cells` has each selected cell once, and nothing else.
pub proof fn listed_once(axes: [Pattern], cell: [Int]) {
  claim cells(axes).count(each => each == cell) == Int(selects(axes, cell))

  if axes.size > 0 {
    if cell.size > 0 {
      listed_once(axes[1..], cell[1..])
      position_once(axes[0], cell[0], axes[0].end)
      rows_count(axes[0].positions(), cells(axes[1..]), cell)
    } else {
      cells_are_selected(axes)
    }
  }
}

pub spec fn shared(a: [Pattern], b: [Pattern]) -> Int { cells(a).count(cell => selects(b, cell)) }

pub spec fn meet(a: [Pattern], b: [Pattern]) -> Bool { shared(a, b) > 0 }

pub spec fn is_inside(shape: [Natural], cell: [Int]) -> Bool {
  cell.size == shape.size and every axis, length in shape { 0 <= cell[axis] < length }
}

pub spec fn fits(axes: [Pattern], shape: [Natural]) -> Bool {
  axes.size == shape.size and every axis, length in shape { axes[axis].end <= length }
}

pub spec fn array_size(shape: [Natural]) -> Int {
  if shape.size == 0 { 1 } else { shape[0] * array_size(shape[1..]) }
}

// No other cell that's in both selections is lower on any axis, so it's also the first of them in
// whichever order the axes are compared.
pub spec fn is_first_shared(a: [Pattern], b: [Pattern], cell: [Int]) -> Bool {
  selects(a, cell) and selects(b, cell) and every other: Cell {
    if selects(a, other) and selects(b, other) {
      every axis in 0..cell.size { cell[axis] <= other[axis] }
    }
  }
}

pub spec fn is_whole(axes: [Pattern], shape: [Natural]) -> Bool {
  axes.size == shape.size and every axis, length in shape {
    axes[axis].end == length and every position in 0..length { axes[axis].has(position) }
  }
}

// Returns the selection of every cell of an array.
pub fn whole(shape: [Natural]) -> Selection {
  claim every cell: Cell { selects(result, cell) == is_inside(shape, cell) }
  claim is_whole(result, shape)
  claim cells(result).size == array_size(shape)

  axes = shape.map(length => Pattern.run(0, length))
  proof size_of_whole(axes, shape)
  axes
}

// Returns the cell in both selections that has the lowest coordinates.
pub fn first_shared(a: [Pattern], b: [Pattern]) -> Cell? {
  require a.size == b.size
  claim (result is not none) == meet(a, b)
  claim if result is some(cell) { is_first_shared(a, b, cell) }

  // The rounds of Euclid's algorithm are few, however many blocks there are.
  claim if succeeds { walk.Walk.laps.calls.size <= 126 * a.size }

  var cell = Cell()
  for axis in 0..a.size {
    // The coordinates that have been chosen so far suit both selections.
    invariant selects(a[..axis], cell) and selects(b[..axis], cell)

    position = a[axis].first_shared(b[axis]) else {
      proof apart_on_one_axis(a, b, axis)
      return none
    }

    cell.push(position)
  }

  proof sharing_is_meeting(a, b, cell)
  cell
}

// This is quicker than `first_shared`, since it doesn't build the cell.
pub fn intersect(a: [Pattern], b: [Pattern]) -> Bool {
  require a.size == b.size
  claim result == meet(a, b)
  claim if succeeds { walk.Walk.laps.calls.size <= 126 * a.size }

  spec var cell = Cell()
  for axis in 0..a.size {
    // Only the proof has this cell, which shows that the selections meet.
    invariant selects(a[..axis], cell) and selects(b[..axis], cell)

    position = a[axis].first_shared(b[axis]) else {
      proof apart_on_one_axis(a, b, axis)
      return false
    }

    spec cell = cell + [position]
  }

  proof sharing_is_meeting(a, b, cell)
  true
}

pub fn count_shared(a: [Pattern], b: [Pattern]) -> Nat {
  require a.size == b.size
  claim result.value() == shared(a, b)

  var count = Nat.from_u64(1)
  for axis in reverse 0..a.size {
    invariant count.value() == shared(a[axis..], b[axis..])

    proof shared_by_axes(a[axis..], b[axis..])
    count = count.mul(Nat.from_u64(u64(a[axis].count_shared(b[axis]))))
  }

  count
}

pub fn count(axes: [Pattern]) -> Nat {
  claim result.value() == cells(axes).size

  proof cells_are_selected(axes)
  count_shared(axes, axes)
}
