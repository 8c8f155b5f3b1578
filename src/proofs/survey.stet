part of survey

pub proof fn counts_add_up(survey: Survey, writers: [Worker]) {
  require survey.counts_rivals(writers)
  claim survey.rival_counts.sum() == pairs_before(writers, writers.size)
  claim (survey.rival_counts.sum() == 0) == are_disjoint(writers)

  first_counts_add_up(survey, writers, writers.size)
}

proof fn first_counts_add_up(survey: Survey, writers: [Worker], limit: Int) {
  require survey.counts_rivals(writers), 0 <= limit <= writers.size
  claim survey.rival_counts[..limit].sum() == pairs_before(writers, limit)
  claim (pairs_before(writers, limit) == 0) == every second in 0..writers.size {
    every first in 0..min(second, limit) {
      not meet(writers[first].selection, writers[second].selection)
    }
  }

  if limit > 0 {
    first_counts_add_up(survey, writers, limit - 1)
    no_rivals(writers, limit - 1)
  }
}

pub proof fn no_rivals(writers: [Worker], first: Int) {
  require 0 <= first < writers.size
  claim (rival_count(writers, first) == 0) == every second in first + 1..writers.size {
    not meet(writers[first].selection, writers[second].selection)
  }

  prove every second in first + 1..writers.size {
    range_list(first + 1, writers.size)[second - first - 1] == second
  }
}
