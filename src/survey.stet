// Compares each pair of writers once, to count the collisions and to find the readers to warn.
// There can be far too many pairs to keep, so the report finds them again as it lists them.
part proofs/survey

import ./coverage { are_disjoint, suppliers_are_disjoint }
import ./overlap { meeting }
import ./plan { Plan, Worker, have_axes }
import ./selection { meet }
import ./warnings { are_rivals }

pub data Survey {
  rival_counts: List<Size>,  // For each writer, how many later ones it collides with.
  contested: List<Bool>,     // For each reader, whether two of its writers collide.
}

pub spec fn rival_count(writers: [Worker], at: Int) -> Int {
  if 0 <= at < writers.size { meeting(writers[at].selection, writers, at + 1).size } else { 0 }
}

// The number of colliding pairs whose first writer comes before `limit`.
pub spec fn pairs_before(writers: [Worker], limit: Int) -> Int {
  range_list(0, limit).sum(at => rival_count(writers, at))
}

pub spec fn Survey.counts_rivals(self, writers: [Worker]) -> Bool {
  @rival_counts.size == writers.size
    and every at, count in @rival_counts { count == rival_count(writers, at) }
}

pub fn Survey.of(plan: Plan) -> Survey {
  claim result.counts_rivals(plan.writers)
  claim result.contested.size == plan.readers.size and every at, reader in plan.readers {
    result.contested[at] == not suppliers_are_disjoint(reader.selection, plan.writers)
  }

  claim terminates

  writers = plan.writers
  var rival_counts = List<Size>(), search = warnings.Search.new(plan)
  for writer in 0..writers.size {
    rivals = rivals_of(writer, writers)
    rival_counts.push(rivals.size)
    search.add_pairs(writer, rivals, plan)
  }

  Survey { rival_counts, contested: search.finish(plan) }
}

pub fn Survey.pairs(self) -> i128 {
  claim result == @rival_counts.sum()

  @rival_counts.sum(count => i128(count))
}

// A writer's rivals are the later writers that it collides with.
fn rivals_of(writer: Size, writers: [Worker]) -> List<Size> {
  proved require writer < writers.size, have_axes(writers, writers[writer].selection.size)
  claim are_rivals(result, writer, writers) and result.size == rival_count(writers, writer)

  axes = writers[writer].selection
  var rivals = List<Size>()
  for other in writer + 1..writers.size {
    invariant rivals.size
      == range_list(writer + 1, other)
        .filter(at => 0 <= at < writers.size and meet(axes, writers[at].selection)).size

    if selection.intersect(axes, writers[other].selection) { rivals.push(other) }
  }

  rivals
}
