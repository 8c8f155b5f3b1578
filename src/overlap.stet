// Finds the writers that share cells with a selection.
import big { Nat }
import ./pattern { Pattern }
import ./plan { Worker, have_axes }
import ./selection { Cell, is_first_shared, meet, selects, shared }

// `writer` is a position in the plan's writers, and `cell` is the first of the shared cells.
pub data Overlap { writer: Size, count: Nat, cell: Cell }

pub spec fn Overlap.is_true(self, target: [Pattern], writers: [Worker]) -> Bool {
  @writer < writers.size
    and @count.value() == shared(target, writers[@writer].selection)
    and is_first_shared(target, writers[@writer].selection, @cell)
}

// Of the writers from position `from` on, `found` has just those that meet the target, in order.
pub spec fn are_overlaps(
  found: [Overlap],
  target: [Pattern],
  writers: [Worker],
  from: Size,
) -> Bool {
  (every overlap in found { overlap.is_true(target, writers) })
    and found.map(overlap => overlap.writer) == meeting(target, writers, from)
}

pub spec fn meeting(target: [Pattern], writers: [Worker], from: Size) -> List<Int> {
  range_list(from, writers.size)
    .filter(at => 0 <= at < writers.size and meet(target, writers[at].selection))
}

pub fn overlaps(target: [Pattern], writers: [Worker], from: Size = 0) -> List<Overlap> {
  proved require from <= writers.size, have_axes(writers, target.size)
  claim are_overlaps(result, target, writers, from)
  claim every at in 1..result.size { result[at - 1].writer < result[at].writer }
  claim terminates

  var found = List<Overlap>()
  for writer in from..writers.size {
    invariant found.map(overlap => overlap.writer) == range_list(from, writer)
      .filter(at => 0 <= at < writers.size and meet(target, writers[at].selection))

    axes = writers[writer].selection
    cell = selection.first_shared(target, axes) else continue
    found.push(Overlap { writer, count: selection.count_shared(target, axes), cell })
  }

  found
}

pub proof fn is_listed(
  found: [Overlap],
  target: [Pattern],
  writers: [Worker],
  from: Size,
  writer: Size,
) {
  require are_overlaps(found, target, writers, from), writer < writers.size
  claim (any overlap in found { overlap.writer == writer })
    == (writer >= from and meet(target, writers[writer].selection))

  if writer >= from {
    prove range_list(from, writers.size)[writer - from] == writer
  }

  prove meeting(target, writers, from).has(writer)
    == (writer >= from and meet(target, writers[writer].selection))
}

pub proof fn sharers_meet(writers: [Worker]) {
  claim every second in 0..writers.size {
    every first in 0..second {
      every cell: Cell {
        if selects(writers[first].selection, cell) and selects(writers[second].selection, cell) {
          meet(writers[first].selection, writers[second].selection)
        }
      }
    }
  } by {
    selection.sharing_is_meeting(writers[first].selection, writers[second].selection, cell)
  }
}
