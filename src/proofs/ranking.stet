part of ranking

// The pair comes after `reached`, and no later than the batch's cutoff.
spec fn Batch.spans(self, reached: Pair?, writers: [Worker], first: Int, second: Int) -> Bool {
  is_pending(reached, writers, first, second)
    and (@cutoff is none or not is_pending(@cutoff, writers, first, second))
}

spec fn Batch.has(self, first: Int, second: Int) -> Bool {
  any pair in @pairs { pair.first == first and pair.second == second }
}

spec fn Batch.covers(self, reached: Pair?, writers: [Worker], first: Int, second: Int) -> Bool {
  if @spans(reached, writers, first, second) { @has(first, second) }
}

// The batch has only pairs that belong in it, once each, but it may still lack some.
spec fn Batch.is_sound(self, reached: Pair?, writers: [Worker]) -> Bool {
  (every pair in @pairs {
    pair.is_true(writers) and is_pending(reached, writers, pair.first, pair.second)
  })
    and are_distinct(@pairs)
    and @ends_at_cutoff()
}

spec fn Batch.ends_at_cutoff(self) -> Bool {
  if @cutoff is some(cutoff) {
    @pairs.has(cutoff) and every pair in @pairs {
      not cutoff.is_above(pair.count.value(), pair.first, pair.second)
    }
  }
}

spec fn Batch.covers_as_much(self, earlier: Batch, reached: Pair?, writers: [Worker]) -> Bool {
  every first in 0..writers.size {
    every second in 0..writers.size {
      if earlier.covers(reached, writers, first, second) {
        @covers(reached, writers, first, second)
      }
    }
  }
}

spec fn are_distinct(pairs: [Pair]) -> Bool {
  every j in 0..pairs.size {
    every i in 0..j {
      pairs[i].first != pairs[j].first or pairs[i].second != pairs[j].second
    }
  }
}

spec fn are_ranked(pairs: [Pair]) -> Bool {
  every j in 0..pairs.size {
    every i in 0..j {
      pairs[i].is_above(pairs[j].count.value(), pairs[j].first, pairs[j].second)
    }
  }
}

spec fn is_ceiling(ceiling: Nat, reached: Pair?, writers: [Worker], first: Int) -> Bool {
  every second in 0..writers.size {
    if is_pending(reached, writers, first, second) {
      shared_by(writers, first, second) <= ceiling.value()
    }
  }
}

proof fn whole_batch(batch: Batch, reached: Pair?, writers: [Worker]) {
  require batch.is_sound(reached, writers), are_ranked(batch.pairs)
  require every first in 0..writers.size {
    every second in 0..writers.size { batch.covers(reached, writers, first, second) }
  }

  claim batch.continues(reached, writers)
}

spec fn pending_rivals(reached: Pair?, writers: [Worker], first: Int) -> Int {
  range_list(first + 1, writers.size).count(second => is_pending(reached, writers, first, second))
}

pub proof fn all_are_pending(writers: [Worker]) {
  claim pending_count(none, writers) == survey.pairs_before(writers, writers.size)

  prove every first in 0..writers.size {
    pending_rivals(none, writers, first) == survey.rival_count(writers, first)
  }
}

pub proof fn one_less_is_pending(reached: Pair?, pair: Pair, writers: [Worker]) {
  require pair.is_next(reached, writers)
  claim pending_count(pair, writers) == pending_count(reached, writers) - 1

  prove every first in 0..writers.size {
    pending_rivals(pair, writers, first) + Int(first == pair.first)
      == pending_rivals(reached, writers, first)
  } by {
    one_less_rival(reached, pair, writers, first, writers.size)
  }

  one_less_in_rows(reached, pair, writers, writers.size)
}

proof fn one_less_rival(reached: Pair?, pair: Pair, writers: [Worker], first: Int, limit: Int) {
  require pair.is_next(reached, writers), 0 <= first < limit <= writers.size
  claim range_list(first + 1, limit).count(second => is_pending(pair, writers, first, second))
      + Int(first == pair.first and pair.second < limit)
    == range_list(first + 1, limit).count(second => is_pending(reached, writers, first, second))

  if limit > first + 1 { one_less_rival(reached, pair, writers, first, limit - 1) }
}

proof fn one_less_in_rows(reached: Pair?, pair: Pair, writers: [Worker], limit: Int) {
  require 0 <= limit <= writers.size
  require every first in 0..writers.size {
    pending_rivals(pair, writers, first) + Int(first == pair.first)
      == pending_rivals(reached, writers, first)
  }

  claim range_list(0, limit).sum(first => pending_rivals(pair, writers, first))
      + Int(pair.first < limit)
    == range_list(0, limit).sum(first => pending_rivals(reached, writers, first))

  if limit > 0 { one_less_in_rows(reached, pair, writers, limit - 1) }
}

pub proof fn none_is_pending(reached: Pair?, writers: [Worker]) {
  require is_end(reached, writers)
  claim pending_count(reached, writers) == 0

  prove every first in 0..writers.size { pending_rivals(reached, writers, first) == 0 }
}
