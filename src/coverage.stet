// Works out how the writers cover a target, which is the whole array or a reader's selection.
part proofs/coverage

import big { Nat }
import ./gap
import ./overlap { Overlap, are_overlaps }
import ./pattern { Natural, Pattern }
import ./plan { Plan, Worker, all_fit, have_axes }
import ./selection { Cell, array_size, cells, is_inside, is_whole, meet, selects, shared }

// `cell` is a sample of the cells that have no writer.
pub data Gaps { count: Nat, cell: Cell }

pub type Coverage =
  | full        // Every cell has exactly one writer.
  | gaps(Gaps)  // No cell has two writers, but some have none.
  // Some of its writers collide, so there may be more gaps than these.
  | contested(at_least: Gaps?)

pub data Supply { size: Nat, suppliers: List<Overlap>, coverage: Coverage }

pub spec fn writer_count(writers: [Worker], cell: [Int]) -> Int {
  writers.count(writer => selects(writer.selection, cell))
}

pub spec fn unwritten(target: [Pattern], writers: [Worker]) -> Int {
  cells(target).count(cell => writer_count(writers, cell) == 0)
}

// The sum of the writers' counts, which has a cell once for each of its writers.
pub spec fn supplied(target: [Pattern], writers: [Worker]) -> Int {
  writers.sum(writer => shared(target, writer.selection))
}

spec fn Gaps.are_real(self, target: [Pattern], writers: [Worker]) -> Bool {
  @count.value() > 0 and selects(target, @cell) and writer_count(writers, @cell) == 0
}

pub spec fn suppliers_are_disjoint(target: [Pattern], writers: [Worker]) -> Bool {
  every second in 0..writers.size {
    every first in 0..second {
      not (meet(target, writers[first].selection)
        and meet(target, writers[second].selection)
        and meet(writers[first].selection, writers[second].selection))
    }
  }
}

spec fn is_full(target: [Pattern], writers: [Worker]) -> Bool {
  suppliers_are_disjoint(target, writers) and supplied(target, writers) == cells(target).size
}

pub spec fn are_disjoint(writers: [Worker]) -> Bool {
  every second in 0..writers.size {
    every first in 0..second {
      not meet(writers[first].selection, writers[second].selection)
    }
  }
}

// The spec's rule for full coverage. It counts all of each writer's cells, wherever they are.
pub spec fn is_covered(plan: Plan) -> Bool {
  are_disjoint(plan.writers)
    and plan.writers.sum(writer => cells(writer.selection).size) == array_size(plan.shape)
}

// What that rule is for: one writer for each of the array's cells, and none for any other.
pub spec fn is_written_once(plan: Plan) -> Bool {
  every cell: Cell {
    writer_count(plan.writers, cell) == Int(is_inside(plan.shape, cell))
  }
}

pub spec fn Supply.is_true(self, target: [Pattern], writers: [Worker]) -> Bool {
  @size.value() == cells(target).size
    and are_overlaps(@suppliers, target, writers, 0)
    and (@coverage is :full) == is_full(target, writers)
    and (@coverage is :contested(_)) == not suppliers_are_disjoint(target, writers)
    and match @coverage {
      :gaps(gaps) =>
        gaps.count.value() == unwritten(target, writers) and gaps.are_real(target, writers)
      :contested(some(gaps)) =>
        gaps.count.value() <= unwritten(target, writers) and gaps.are_real(target, writers)
      :full | :contested(none) => true
    }
}

pub fn supply(target: [Pattern], writers: [Worker], is_contested: Bool) -> Supply {
  proved require have_axes(writers, target.size)
  proved require is_contested == not suppliers_are_disjoint(target, writers)
  claim result.is_true(target, writers)
  claim terminates

  // Nobody is told that all is well while a cell has no writer, or two.
  claim if result.coverage is :full {
    every cell: Cell {
      if selects(target, cell) { writer_count(writers, cell) == 1 }
    }
  }

  size = selection.count(target)
  suppliers = overlap.overlaps(target, writers)
  total = total_count(suppliers)
  proof suppliers_add_up(suppliers, target, writers)
  proof counts_and_cells(target, writers)

  shortfall = if size.checked_sub(total) is some(count) and not count.is_zero() {
    Gaps { count, cell: gap.find(target, writers) }
  } else {
    none
  }

  coverage: Coverage = if is_contested {
    :contested(shortfall)
  } else if shortfall is some(gaps) {
    :gaps(gaps)
  } else {
    :full
  }

  Supply { size, suppliers, coverage }
}

fn total_count(suppliers: [Overlap]) -> Nat {
  claim result.value() == suppliers.sum(supplier => supplier.count.value())

  var total = Nat.zero()
  for supplier in suppliers { total = total.add(supplier.count) }

  total
}
