// Finds the writers that share cells with a selection, or with each other.
import big { Nat }
import ./pattern { Pattern }
import ./plan { Worker, have_axes }
import ./selection { Cell, is_first_shared, meet, selects, shared }

// `writer` is a position in the plan's writers, and `cell` is the first of the shared cells.
pub data Overlap { writer: Size, count: Nat, cell: Cell }

pub spec fn Overlap.is_true(self, target: [Pattern], writers: [Worker]) -> Bool {
  @writer < writers.size
    and @count.value() == shared(target, writers[@writer].selection)
    and is_first_shared(target, writers[@writer].selection, @cell)
}

// Of the writers from position `from` on, `found` has just those that meet the target, in order.
pub spec fn are_overlaps(
  found: [Overlap],
  target: [Pattern],
  writers: [Worker],
  from: Size,
) -> Bool {
  (every overlap in found { overlap.is_true(target, writers) })
    and found.map(overlap => overlap.writer) == meeting(target, writers, from)
}

pub spec fn meeting(target: [Pattern], writers: [Worker], from: Size) -> List<Int> {
  range_list(from, writers.size)
    .filter(at => 0 <= at < writers.size and meet(target, writers[at].selection))
}

pub fn overlaps(target: [Pattern], writers: [Worker], from: Size = 0) -> List<Overlap> {
  proved require from <= writers.size, have_axes(writers, target.size)
  claim are_overlaps(result, target, writers, from)

  var found = List<Overlap>()
  for writer in from..writers.size {
    invariant found.map(overlap => overlap.writer) == range_list(from, writer)
      .filter(at => 0 <= at < writers.size and meet(target, writers[at].selection))

    axes = writers[writer].selection
    cell = selection.first_shared(target, axes) else continue
    found.push(Overlap { writer, count: selection.count_shared(target, axes), cell })
  }

  found
}

// For each writer, its overlaps with the writers that come after it.
pub type Collisions = List<List<Overlap>>

pub spec fn are_collisions(found: [List<Overlap>], writers: [Worker]) -> Bool {
  found.size == writers.size
    and every at, writer in writers { are_overlaps(found[at], writer.selection, writers, at + 1) }
}

pub fn collisions(writers: [Worker]) -> Collisions {
  proved require every writer in writers { have_axes(writers, writer.selection.size) }
  claim are_collisions(result, writers)
  claim terminates

  // Whichever cell two writers both select, their pair is listed.
  claim every second in 0..writers.size {
    every first in 0..second {
      every cell: Cell {
        if selects(writers[first].selection, cell) and selects(writers[second].selection, cell) {
          any overlap in result[first] { overlap.writer == second }
        }
      }
    }
  }

  var found = Collisions()
  for at, writer in writers { found.push(overlaps(writer.selection, writers, at + 1)) }

  prove every second in 0..writers.size {
    every first in 0..second {
      every cell: Cell {
        if selects(writers[first].selection, cell) and selects(writers[second].selection, cell) {
          any overlap in found[first] { overlap.writer == second }
        }
      }
    }
  } by {
    selection.sharing_is_meeting(writers[first].selection, writers[second].selection, cell)
    is_listed(found[first], writers[first].selection, writers, first + 1, second)
  }

  found
}

pub proof fn is_listed(
  found: [Overlap],
  target: [Pattern],
  writers: [Worker],
  from: Size,
  writer: Size,
) {
  require are_overlaps(found, target, writers, from), writer < writers.size
  claim (any overlap in found { overlap.writer == writer })
    == (writer >= from and meet(target, writers[writer].selection))

  if writer >= from {
    prove range_list(from, writers.size)[writer - from] == writer
  }

  prove meeting(target, writers, from).has(writer)
    == (writer >= from and meet(target, writers[writer].selection))
}
