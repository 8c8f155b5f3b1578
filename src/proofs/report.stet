part of report

// These say what the calls of write_pair so far have listed.

// This pair may be listed next, since each one so far comes before it in the plan.
spec fn keeps_plan_order(first: Int, second: Int) -> Bool {
  every write_pair(writer, rival, _, _) returned _ {
    writer < first or (writer == first and rival.writer < second)
  }
}

// This pair may be listed next, since each one so far has a larger count, or the same one and an
// earlier place in the plan.
spec fn keeps_largest_first_order(count: Int, first: Int, second: Int) -> Bool {
  every write_pair(writer, rival, _, _) returned _ {
    rival.count.value() > count
      or (rival.count.value() == count
        and (writer < first or (writer == first and rival.writer < second)))
  }
}

spec fn was_listed(first: Int, second: Int) -> Bool {
  any write_pair(writer, rival, _, _) returned _ { writer == first and rival.writer == second }
}

spec fn has_listed_all(writers: [Worker]) -> Bool {
  write_pair.calls.size == survey.pairs_before(writers, writers.size)
    and every second in 0..writers.size {
      every first in 0..second {
        if meet(writers[first].selection, writers[second].selection) { was_listed(first, second) }
      }
    }
}

// With the largest first, the pairs up to `reached` have been listed, and no others.
spec fn has_listed_up_to(reached: Pair?, writers: [Worker]) -> Bool {
  write_pair.calls.size + ranking.pending_count(reached, writers)
      == survey.pairs_before(writers, writers.size)
    and (every write_pair(writer, rival, _, _) returned _ {
      reached is some(last) and not last.is_above(rival.count.value(), writer, rival.writer)
    })
    and every second in 0..writers.size {
      every first in 0..second {
        if meet(writers[first].selection, writers[second].selection) {
          was_listed(first, second) or ranking.is_pending(reached, writers, first, second)
        }
      }
    }
}
