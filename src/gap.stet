// Finds a cell that has no writer, when the writers' counts fall short of their target's size.
part proofs/gap

import big { Nat }
import ./pattern { Pattern }
import ./plan { Worker, have_axes }
import ./remainders { digits, digits_grow }
import ./selection { Cell, Selection, cells, meet, selects, shared }

// Chooses one coordinate at a time, always keeping to a part of the target that's still short. If
// the writers are disjoint, that leads to the first unwritten cell.
pub fn find(target: [Pattern], writers: [Worker]) -> Cell {
  proved require have_axes(writers, target.size)
  proved require writers.sum(writer => shared(target, writer.selection)) < cells(target).size
  claim selects(target, result)
  claim every writer in writers { not selects(writer.selection, result) }

  var cell = Cell(), candidates = meeting(target, writers)
  for axis in 0..target.size {
    invariant selects(target[..axis], cell)
    invariant total_from(target, candidates, axis) < cells(target[axis..]).size
    invariant every writer in writers {
      if meet(target, writer.selection) and selects(writer.selection[..axis], cell) {
        candidates.has(writer.selection)
      }
    }

    cross_section = selection.count(target[axis + 1..])
    layers = layers_of(target, candidates, axis)
    proof size_by_axes(target[axis..])
    position = short_position(target[axis], cross_section, layers)
    proof narrowed(target, candidates, axis, layers, position)
    cell.push(position)
    candidates.retain(axes => axes[axis].contains(position))
  }

  proof none_are_left(target, candidates)
  prove every writer in writers { not selects(writer.selection, cell) } by {
    selection.sharing_is_meeting(target, writer.selection, cell)
  }

  cell
}

fn meeting(target: [Pattern], writers: [Worker]) -> List<Selection> {
  proved require have_axes(writers, target.size)
  claim every axes in result { axes.size == target.size }
  claim total_from(target, result, 0) == writers.sum(writer => shared(target, writer.selection))
  claim every writer in writers {
    if meet(target, writer.selection) { result.has(writer.selection) }
  }

  var found = List<Selection>()
  for writer in writers {
    if selection.first_shared(target, writer.selection) is not none { found.push(writer.selection) }
  }

  found
}

// A writer, seen along one axis. At each position in its pattern, it supplies `weight` cells.
data Layer { pattern: Pattern, weight: Nat }

fn layers_of(target: [Pattern], candidates: [Selection], axis: Size) -> List<Layer> {
  proved require axis < target.size, every axes in candidates { axes.size == target.size }
  claim are_layers(result, target, candidates, axis)
  claim supplied_below(target[axis], result, target[axis].end)
    == total_from(target, candidates, axis)

  layers = candidates.map(axes => Layer {
    pattern: axes[axis],
    weight: selection.count_shared(target[axis + 1..], axes[axis + 1..]),
  })

  proof layers_add_up(target, candidates, axis, layers)
  layers
}

// Bisects the axis for a position at which the layers supply fewer cells than the target has there.
fn short_position(along: Pattern, cross_section: Nat, layers: [Layer]) -> Int {
  proved require is_short(along, cross_section.value(), layers, along.end)
  claim along.has(result) and supplied_at(layers, result) < cross_section.value()
  claim if succeeds { falls_short.calls.size <= 126 }

  proof remainders.at_most_63_digits(along.end - 1)
  var low = 0, high: Int = along.end
  while high - low > 1 {
    invariant not is_short(along, cross_section.value(), layers, low)
    invariant is_short(along, cross_section.value(), layers, high)

    // Each try halves the range or doubles its start.
    invariant falls_short.calls.size + digits(high - low - 1) <= 63 + digits(low)

    // Short ranges are the quickest to count, so the range at most doubles until it has a gap.
    middle = low + min((high - low) / 2, low + 1)
    proof digits_grow(low, middle)
    proof digits_grow(middle - low - 1, (high - low - 1) / 2)
    proof digits_grow(high - middle - 1, high - low - 1)
    if falls_short(along, cross_section, layers, middle) { high = middle } else { low = middle }
  }

  proof remainders.at_most_63_digits(low)
  proof one_more_position(along, layers, low)
  low
}

fn falls_short(along: Pattern, cross_section: Nat, layers: [Layer], limit: Int) -> Bool {
  require limit >= 0
  claim result == is_short(along, cross_section.value(), layers, limit)

  var supplied = Nat.zero()
  for at, layer in layers {
    invariant supplied.value() == supplied_below(along, layers[..at], limit)

    positions = along.count_shared_below(layer.pattern, limit)
    supplied = supplied.add(layer.weight.mul(Nat.from_u64(u64(positions))))
  }

  needed = cross_section.mul(Nat.from_u64(u64(along.count_shared_below(along, limit))))
  supplied.compare(needed) < 0
}
