// Finds a cell that has no writer, when the writers' counts fall short of their target's size.
part proofs/gap

import big { Nat }
import ./pattern { Pattern }
import ./plan { Worker, have_axes }
import ./remainders { digits, digits_grow }
import ./selection { Cell, Selection, cells, meet, selects, shared }

// Chooses one coordinate at a time, always keeping to a part of the target that's still short. If
// the writers are disjoint, that leads to the first unwritten cell.
pub fn find(target: [Pattern], writers: [Worker]) -> Cell {
  proved require have_axes(writers, target.size)
  proved require writers.sum(writer => shared(target, writer.selection)) < cells(target).size
  claim selects(target, result)
  claim every writer in writers { not selects(writer.selection, result) }

  var cell = Cell(), candidates = supplier_selections(target, writers)
  for axis in 0..target.size {
    // The coordinates that have been chosen so far are the target's.
    invariant selects(target[..axis], cell)
    invariant total_from(target, candidates, axis) < cells(target[axis..]).size
    invariant every writer in writers {
      if meet(target, writer.selection) and selects(writer.selection[..axis], cell) {
        candidates.has(writer.selection)
      }
    }

    cross_section = selection.count(target[axis + 1..])
    layers = layers_of(target, candidates, axis)
    proof size_by_axes(target[axis..])
    position = short_position(target[axis], cross_section, layers)
    proof narrowed(target, candidates, axis, layers, position)
    cell.push(position)
    candidates.retain(axes => axes[axis].contains(position))
  }

  proof none_are_left(target, candidates)
  prove every writer in writers { not selects(writer.selection, cell) } by {
    selection.sharing_is_meeting(target, writer.selection, cell)
  }

  cell
}

fn supplier_selections(target: [Pattern], writers: [Worker]) -> List<Selection> {
  proved require have_axes(writers, target.size)
  claim every axes in result { axes.size == target.size }
  claim total_from(target, result, 0) == writers.sum(writer => shared(target, writer.selection))
  claim every writer in writers {
    if meet(target, writer.selection) { result.has(writer.selection) }
  }

  var found = List<Selection>()
  for writer in writers {
    if selection.intersect(target, writer.selection) { found.push(writer.selection) }
  }

  found
}

// A writer, seen along one axis. At each position in its pattern, it supplies `weight` cells.
data Layer { pattern: Pattern, weight: Nat }

fn layers_of(target: [Pattern], candidates: [Selection], axis: Size) -> List<Layer> {
  proved require axis < target.size, every axes in candidates { axes.size == target.size }
  claim are_layers(result, target, candidates, axis)
  claim supplied_below(target[axis], result, target[axis].end)
    == total_from(target, candidates, axis)

  layers = candidates.map(axes => Layer {
    pattern: axes[axis],
    weight: selection.count_shared(target[axis + 1..], axes[axis + 1..]),
  })

  proof layers_add_up(target, candidates, axis, layers)
  layers
}

// Finds a position at which the layers supply fewer cells than the target has there.
//
// Counting a range of many blocks is slow, so the search makes few such counts. Between two layers'
// ends the supply only repeats or grows, so a gap there shows early, while the ranges are short.
fn short_position(along: Pattern, cross_section: Nat, layers: [Layer]) -> Int {
  proved require is_short(along, cross_section, layers, 0, along.end)
  claim along.has(result) and supplied_at(layers, result) < cross_section.value()
  claim if succeeds { falls_short.calls.size <= 252 }

  (from, to) = short_stretch(along, cross_section, layers)
  proof remainders.at_most_63_digits(to - from - 1)
  var low = 0, high = to - from
  while high - low > 1 {
    invariant 0 <= low < high <= to - from
    invariant is_short(along, cross_section, layers, from + low, from + high)
    invariant falls_short.calls.size + digits(high - low - 1) <= 126 + 63 + digits(low)

    middle = next_try(low, high)
    if falls_short(along, cross_section, layers, from + low, from + middle) {
      high = middle
    } else {
      low = middle
    }
  }

  proof remainders.at_most_63_digits(low)
  proof one_more_position(along, layers, from + low)
  from + low
}

// Returns a range of the axis that falls short, and in which no layer ends.
fn short_stretch(along: Pattern, cross_section: Nat, layers: [Layer]) -> (Int, Int) {
  proved require is_short(along, cross_section, layers, 0, along.end)
  claim 0 <= result.0 < result.1 and is_short(along, cross_section, layers, result.0, result.1)
  claim if succeeds { falls_short.calls.size <= 126 }

  var cuts: List<Int> = [0]
  cuts.extend(layers.map(layer => min(layer.pattern.end, along.end)).sorted())
  cuts.push(along.end)
  var low = 0, high = cuts.size - 1
  while high - low > 1 {
    // The range that's still in doubt always falls short.
    invariant is_short(along, cross_section, layers, cuts[low], cuts[high])
    invariant falls_short.calls.size + digits(high - low - 1) <= 63 + digits(low)

    middle = next_try(low, high)
    if falls_short(along, cross_section, layers, cuts[low], cuts[middle]) {
      high = middle
    } else {
      low = middle
    }
  }

  proof remainders.at_most_63_digits(low)
  (cuts[low], cuts[high])
}

// Bisects, except that `low` at most doubles, so an early answer is found by short ranges alone.
fn next_try(low: Int, high: Int) -> Int {
  require 0 <= low, high - low > 1
  claim low < result < high

  // Whichever side is kept, the range is halved or its start is doubled.
  claim digits(result - low - 1) < digits(high - low - 1)
  claim digits(high - result - 1) - digits(result) < digits(high - low - 1) - digits(low)

  middle = low + min((high - low) / 2, low + 1)
  proof digits_grow(low, middle)
  proof digits_grow(middle - low - 1, (high - low - 1) / 2)
  proof digits_grow(high - middle - 1, high - low - 1)
  middle
}

fn falls_short(along: Pattern, cross_section: Nat, layers: [Layer], from: Int, to: Int) -> Bool {
  require 0 <= from <= to
  claim result == is_short(along, cross_section, layers, from, to)

  var supplied = Nat.zero()
  for at, layer in layers {
    invariant supplied.value()
      == supplied_below(along, layers[..at], to) - supplied_below(along, layers[..at], from)

    positions = along.count_shared_between(layer.pattern, from, to)
    supplied = supplied.add(layer.weight.mul(Nat.from_u64(u64(positions))))
  }

  needed = cross_section.mul(Nat.from_u64(u64(along.count_shared_between(along, from, to))))
  supplied.compare(needed) < 0
}
