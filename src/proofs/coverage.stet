part of coverage

spec fn supplied_by(target: [Pattern], writers: [Worker], at: Int) -> Int {
  if 0 <= at < writers.size { shared(target, writers[at].selection) } else { 0 }
}

proof fn suppliers_add_up(suppliers: [Overlap], target: [Pattern], writers: [Worker]) {
  require are_overlaps(suppliers, target, writers, 0)
  claim suppliers.sum(supplier => supplier.count.value()) == supplied(target, writers)

  prove suppliers.sum(supplier => supplier.count.value())
    == suppliers.map(supplier => supplier.writer).sum(at => supplied_by(target, writers, at))

  others_add_nothing(target, writers, writers.size)
}

proof fn others_add_nothing(target: [Pattern], writers: [Worker], limit: Int) {
  require 0 <= limit <= writers.size
  claim range_list(0, limit)
      .filter(at => 0 <= at < writers.size and meet(target, writers[at].selection))
      .sum(at => supplied_by(target, writers, at))
    == supplied(target, writers[..limit])

  if limit > 0 { others_add_nothing(target, writers, limit - 1) }
}

// Adding up by writers gives the same total as adding up by cells.
proof fn counted_both_ways(some_cells: [List<Int>], writers: [Worker]) {
  claim writers.sum(writer => some_cells.count(cell => selects(writer.selection, cell)))
    == some_cells.sum(cell => writer_count(writers, cell))

  if writers.size > 0 {
    counted_both_ways(some_cells, writers[..writers.size - 1])
    one_more_writer(some_cells, writers)
  }
}

proof fn one_more_writer(some_cells: [List<Int>], writers: [Worker]) {
  require writers.size > 0
  claim some_cells.sum(cell => writer_count(writers, cell))
    == some_cells.sum(cell => writer_count(writers[..writers.size - 1], cell))
      + some_cells.count(cell => selects(writers[writers.size - 1].selection, cell))

  if some_cells.size > 0 { one_more_writer(some_cells[..some_cells.size - 1], writers) }
}

proof fn shortfall_is_unwritten(some_cells: [List<Int>], writers: [Worker]) {
  claim some_cells.size - some_cells.sum(cell => writer_count(writers, cell))
    <= some_cells.count(cell => writer_count(writers, cell) == 0)
  claim if every cell in some_cells { writer_count(writers, cell) <= 1 } {
    some_cells.size - some_cells.sum(cell => writer_count(writers, cell))
      == some_cells.count(cell => writer_count(writers, cell) == 0)
  }

  if some_cells.size > 0 {
    shortfall_is_unwritten(some_cells[..some_cells.size - 1], writers)
  }
}

proof fn at_most_one_writer(target: [Pattern], writers: [Worker], cell: [Int]) {
  require suppliers_are_disjoint(target, writers), selects(target, cell)
  claim writer_count(writers, cell) <= 1

  if writers.last() is some(last) {
    earlier = writers[..writers.size - 1]
    at_most_one_writer(target, earlier, cell)
    if selects(last.selection, cell) { selection.sharing_is_meeting(target, last.selection, cell) }
  }
}

proof fn counts_and_cells(target: [Pattern], writers: [Worker]) {
  claim cells(target).size - supplied(target, writers) <= unwritten(target, writers)
  claim if suppliers_are_disjoint(target, writers) {
    cells(target).size - supplied(target, writers) == unwritten(target, writers)
  }

  claim if suppliers_are_disjoint(target, writers) and unwritten(target, writers) == 0 {
    every cell: Cell {
      if selects(target, cell) { writer_count(writers, cell) == 1 }
    }
  }

  counted_both_ways(cells(target), writers)
  shortfall_is_unwritten(cells(target), writers)
  if suppliers_are_disjoint(target, writers) {
    selection.cells_are_selected(target)
    prove every cell in cells(target) { writer_count(writers, cell) <= 1 } by {
      at_most_one_writer(target, writers, cell)
    }

    if unwritten(target, writers) == 0 {
      prove every cell: Cell {
        if selects(target, cell) { writer_count(writers, cell) == 1 }
      } by {
        selection.selected_is_in_cells(target, cell)
      }
    }
  }
}

// Every writer is inside the array, so judging them as its suppliers leaves out none of their
// cells.
pub proof fn full_array(plan: Plan, array: [Pattern]) {
  require is_whole(array, plan.shape), cells(array).size == array_size(plan.shape)
  claim is_full(array, plan.writers) == is_covered(plan)
  claim is_full(array, plan.writers) == is_written_once(plan)
  claim suppliers_are_disjoint(array, plan.writers) == are_disjoint(plan.writers)

  writers = plan.writers
  all_are_suppliers(array, writers, plan.shape)
  prove every cell: Cell {
    if not is_inside(plan.shape, cell) { writer_count(writers, cell) == 0 }
  }

  counts_and_cells(array, writers)
  if is_written_once(plan) {
    written_once_is_disjoint(plan)
    selection.cells_are_selected(array)
    prove every cell in cells(array) { writer_count(writers, cell) == 1 } by {
      written_once(plan, cell)
    }
  }
}

proof fn all_are_suppliers(array: [Pattern], writers: [Worker], shape: [Natural]) {
  require is_whole(array, shape), all_fit(writers, shape)
  claim supplied(array, writers) == writers.sum(writer => cells(writer.selection).size)
  claim suppliers_are_disjoint(array, writers) == are_disjoint(writers)

  prove every writer in writers {
    shared(array, writer.selection) == cells(writer.selection).size
  } by {
    selection.shared_with_whole(array, writer.selection, shape)
  }

  prove every second in 0..writers.size {
    every first in 0..second {
      if meet(writers[first].selection, writers[second].selection) {
        meet(array, writers[first].selection) and meet(array, writers[second].selection)
      }
    }
  } by {
    cell = shared_cell(writers[first].selection, writers[second].selection)
    selection.selected_is_in_cells(writers[second].selection, cell)
  }
}

spec fn shared_cell(a: [Pattern], b: [Pattern]) -> List<Int> {
  claim if meet(a, b) { selects(a, result) and selects(b, result) }

  proof selection.cells_are_selected(a)

  at = cells(a).find_where(cell => selects(b, cell)) else return []
  cells(a)[at]
}

proof fn written_once(plan: Plan, cell: [Int]) {
  require is_written_once(plan), is_inside(plan.shape, cell)
  claim writer_count(plan.writers, cell) == 1
}

proof fn written_once_is_disjoint(plan: Plan) {
  require is_written_once(plan)
  claim are_disjoint(plan.writers)

  writers = plan.writers
  prove every second in 0..writers.size {
    every first in 0..second {
      not meet(writers[first].selection, writers[second].selection)
    }
  } by {
    if meet(writers[first].selection, writers[second].selection) {
      cell = shared_cell(writers[first].selection, writers[second].selection)
      written_once(plan, cell)
    }
  }
}
