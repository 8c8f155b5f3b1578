// Works out how the writers cover a target, which is the whole array or a reader's selection.
part proofs/coverage

import big { Nat }
import ./overlap { Overlap, are_collisions, are_overlaps }
import ./pattern { Pattern }
import ./plan { Worker }
import ./selection { Cell, cells, meet, selects, shared }

pub type Coverage =
  | full                  // Every cell has exactly one writer.
  | gaps(unwritten: Nat)  // No cell has two writers, and this many have none.
  // Some of its writers collide, and at least this many cells have none.
  | contested(at_least: Nat)

pub data Supply { size: Nat, suppliers: List<Overlap>, coverage: Coverage }

pub spec fn writer_count(writers: [Worker], cell: [Int]) -> Int {
  writers.count(writer => selects(writer.selection, cell))
}

pub spec fn unwritten(target: [Pattern], writers: [Worker]) -> Int {
  cells(target).count(cell => writer_count(writers, cell) == 0)
}

// The sum of the writers' counts, which has a cell once for each of its writers.
pub spec fn supplied(target: [Pattern], writers: [Worker]) -> Int {
  writers.sum(writer => shared(target, writer.selection))
}

spec fn suppliers_are_disjoint(target: [Pattern], writers: [Worker]) -> Bool {
  every second in 0..writers.size {
    every first in 0..second {
      not (meet(target, writers[first].selection)
        and meet(target, writers[second].selection)
        and meet(writers[first].selection, writers[second].selection))
    }
  }
}

pub fn supply(target: [Pattern], writers: [Worker], collisions: [List<Overlap>]) -> Supply {
  proved require are_collisions(collisions, writers)
  claim result.size.value() == cells(target).size
  claim are_overlaps(result.suppliers, target, writers, 0)
  claim (result.coverage is :full)
    == (suppliers_are_disjoint(target, writers) and supplied(target, writers) == cells(target).size)
  claim (result.coverage is :contested(_)) == not suppliers_are_disjoint(target, writers)
  claim if result.coverage is :gaps(count) { 0 < count.value() == unwritten(target, writers) }
  claim if result.coverage is :contested(count) { count.value() <= unwritten(target, writers) }

  // Nobody is told that all is well while a cell has no writer, or two.
  claim if result.coverage is :full {
    every cell: Cell {
      if selects(target, cell) { writer_count(writers, cell) == 1 }
    }
  }

  size = selection.count(target)
  suppliers = overlap.overlaps(target, writers)
  total = total_count(suppliers)
  proof suppliers_add_up(suppliers, target, writers)
  proof rivals_are_collisions(suppliers, target, writers, collisions)
  proof counts_and_cells(target, writers)

  coverage: Coverage = if any_collide(suppliers, collisions) {
    :contested(size.checked_sub(total) else Nat.zero())
  } else {
    missing = size.checked_sub(total) else panic("disjoint writers can't overfill their target")
    if missing.is_zero() { :full } else { :gaps(missing) }
  }

  Supply { size, suppliers, coverage }
}

fn total_count(suppliers: [Overlap]) -> Nat {
  claim result.value() == suppliers.sum(supplier => supplier.count.value())

  var total = Nat.zero()
  for at, supplier in suppliers {
    invariant total.value() == suppliers[..at].sum(each => each.count.value())

    total = total.add(supplier.count)
  }

  total
}

fn any_collide(suppliers: [Overlap], collisions: [List<Overlap>]) -> Bool {
  proved require every supplier in suppliers { supplier.writer < collisions.size }
  claim result == has_rivals(suppliers, collisions)

  var positions = Set<Size>()
  for at, supplier in suppliers {
    invariant every writer: Size {
      positions.has(writer) == any each in suppliers[..at] { each.writer == writer }
    }

    positions.add(supplier.writer)
  }

  suppliers.any(supplier => collisions[supplier.writer].any(rival => positions.has(rival.writer)))
}
