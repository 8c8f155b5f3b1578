part of survey

spec fn Rivals.are_among(self, writers: [Worker]) -> Bool {
  @writer < writers.size and every other in @later { other < writers.size }
}

spec fn Rivals.are_true(self, writers: [Worker]) -> Bool {
  @are_among(writers) and every other in 0..writers.size {
    @later.has(other)
      == (other > @writer and meet(writers[@writer].selection, writers[other].selection))
  }
}

spec fn supplies(target: [Pattern], writers: [Worker], at: Int) -> Bool {
  0 <= at < writers.size and meet(target, writers[at].selection)
}

spec fn Rivals.contest(self, target: [Pattern], writers: [Worker]) -> Bool {
  supplies(target, writers, @writer) and any other in @later { supplies(target, writers, other) }
}

spec fn Trial.warns(self, reader: Size, target: [Pattern], writers: [Worker]) -> Bool {
  @readers.has(reader) and @rivals.contest(target, writers)
}

// Both writers of one of the batch's pairs supply the reader, and the pair is to be tried on it.
spec fn has_pair(reader: Size, target: [Pattern], batch: [Trial], writers: [Worker]) -> Bool {
  any trial in batch { trial.warns(reader, target, writers) }
}

spec fn are_audiences(audiences: [Audience], contested: [Bool], plan: Plan) -> Bool {
  audiences.size == plan.writers.size
    and contested.size == plan.readers.size
    and every at, writer in plan.writers {
      audiences[at].is_of(writer.selection, plan.readers, contested)
    }
}

spec fn are_misses(misses: [Bool], target: [Pattern], writers: [Worker]) -> Bool {
  misses.size == writers.size and every at in 0..writers.size {
    if misses[at] { not supplies(target, writers, at) }
  }
}

// Two of the target's suppliers collide, and the first of them comes before `limit`.
spec fn is_contested_before(target: [Pattern], writers: [Worker], limit: Int) -> Bool {
  any second in 0..writers.size {
    any first in 0..second {
      first < limit
        and meet(target, writers[first].selection)
        and meet(target, writers[second].selection)
        and meet(writers[first].selection, writers[second].selection)
    }
  }
}

pub proof fn counts_add_up(survey: Survey, writers: [Worker]) {
  require survey.counts_rivals(writers)
  claim survey.rival_counts.sum() == pairs_before(writers, writers.size)
  claim (survey.rival_counts.sum() == 0) == are_disjoint(writers)

  first_counts_add_up(survey, writers, writers.size)
}

proof fn first_counts_add_up(survey: Survey, writers: [Worker], limit: Int) {
  require survey.counts_rivals(writers), 0 <= limit <= writers.size
  claim survey.rival_counts[..limit].sum() == pairs_before(writers, limit)
  claim (pairs_before(writers, limit) == 0) == every second in 0..writers.size {
    every first in 0..min(second, limit) {
      not meet(writers[first].selection, writers[second].selection)
    }
  }

  if limit > 0 {
    first_counts_add_up(survey, writers, limit - 1)
    no_rivals(writers, limit - 1)
  }
}

pub proof fn no_rivals(writers: [Worker], first: Int) {
  require 0 <= first < writers.size
  claim (rival_count(writers, first) == 0) == every second in first + 1..writers.size {
    not meet(writers[first].selection, writers[second].selection)
  }

  prove every second in first + 1..writers.size {
    range_list(first + 1, writers.size)[second - first - 1] == second
  }
}
