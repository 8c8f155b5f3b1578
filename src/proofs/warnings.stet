part of warnings

spec fn are_among(writer: Size, rivals: [Size], writers: [Worker]) -> Bool {
  writer < writers.size and every other in rivals { other < writers.size }
}

spec fn Trial.is_among(self, writers: [Worker]) -> Bool {
  are_among(@writer, @kept_rivals, writers)
}

spec fn Search.fits(self, plan: Plan) -> Bool {
  are_audiences(@audiences, @contested, plan)
    and every trial in @queue { trial.is_among(plan.writers) }
}

spec fn supplies(target: [Pattern], writers: [Worker], at: Int) -> Bool {
  0 <= at < writers.size and meet(target, writers[at].selection)
}

// The writer and one of these rivals both supply the target.
spec fn contest(writer: Size, rivals: [Size], target: [Pattern], writers: [Worker]) -> Bool {
  supplies(target, writers, writer) and any other in rivals { supplies(target, writers, other) }
}

spec fn Trial.warns(self, reader: Size, target: [Pattern], writers: [Worker]) -> Bool {
  @readers.has(reader) and contest(@writer, @kept_rivals, target, writers)
}

// Both writers of one of the trials' pairs supply the reader, and the pair is to be tried on it.
spec fn has_pair(reader: Size, target: [Pattern], trials: [Trial], writers: [Worker]) -> Bool {
  any trial in trials { trial.warns(reader, target, writers) }
}

spec fn are_audiences(audiences: [Audience], contested: [Bool], plan: Plan) -> Bool {
  audiences.size == plan.writers.size
    and contested.size == plan.readers.size
    and every at, writer in plan.writers {
      audiences[at].is_of(writer.selection, plan.readers, contested)
    }
}

spec fn are_misses(misses: [Bool], target: [Pattern], writers: [Worker]) -> Bool {
  misses.size == writers.size and every at in 0..writers.size {
    if misses[at] { not supplies(target, writers, at) }
  }
}

// Two of the target's suppliers collide, and the first of them comes before `limit`.
spec fn is_contested_before(target: [Pattern], writers: [Worker], limit: Int) -> Bool {
  any second in 0..writers.size {
    any first in 0..second {
      first < limit
        and meet(target, writers[first].selection)
        and meet(target, writers[second].selection)
        and meet(writers[first].selection, writers[second].selection)
    }
  }
}
