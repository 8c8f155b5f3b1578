// Counts the colliding pairs, and finds the readers whose writers collide. There can be far too
// many pairs to keep, so the report finds them again as it lists them.
part proofs/survey

import ./audience { Audience, Span }
import ./coverage { are_disjoint, suppliers_are_disjoint }
import ./overlap { meeting }
import ./pattern { Pattern }
import ./plan { Plan, Worker, have_axes }
import ./selection { meet }

// A batch is full once it has this many pairs for each of the plan's writers.
const batch_pairs_per_writer = 32

pub data Survey {
  rival_counts: List<Size>,  // For each writer, how many later ones it collides with.
  contested: List<Bool>,     // For each reader, whether two of its writers collide.
}

pub spec fn rival_count(writers: [Worker], at: Int) -> Int {
  if 0 <= at < writers.size { meeting(writers[at].selection, writers, at + 1).size } else { 0 }
}

// The number of colliding pairs whose first writer comes before `limit`.
pub spec fn pairs_before(writers: [Worker], limit: Int) -> Int {
  range_list(0, limit).sum(at => rival_count(writers, at))
}

pub spec fn Survey.counts_rivals(self, writers: [Worker]) -> Bool {
  @rival_counts.size == writers.size
    and every at, count in @rival_counts { count == rival_count(writers, at) }
}

pub fn Survey.of(plan: Plan) -> Survey {
  claim result.counts_rivals(plan.writers)
  claim result.contested.size == plan.readers.size and every at, reader in plan.readers {
    result.contested[at] == not suppliers_are_disjoint(reader.selection, plan.writers)
  }

  claim terminates

  writers = plan.writers
  var rival_counts = List<Size>(), contested = List.filled(plan.readers.size, false)
  var audiences = List.filled(writers.size, Audience.new(plan.readers.size))
  var batch = List<Trial>(), batch_pairs = 0
  for writer in 0..writers.size {
    invariant rival_counts.size == writer
    invariant every at, count in rival_counts { count == rival_count(writers, at) }

    // Each pair that's been found and could warn a reader has been tried on it, or is in the batch.
    invariant contested.size == plan.readers.size and every at, reader in plan.readers {
      (contested[at] or has_pair(at, reader.selection, batch, writers))
        == is_contested_before(reader.selection, writers, writer)
    }

    rivals = Rivals.of(writer, writers)
    rival_counts.push(rivals.later.size)
    trial = Trial.of(rivals, edit audiences, contested, plan)
    batch_pairs += trial.rivals.later.size
    if not trial.rivals.later.is_empty() { batch.push(trial) }

    if batch_pairs >= batch_pairs_per_writer * writers.size {
      mark_contested(edit contested, edit audiences, batch, plan)
      batch.clear()
      batch_pairs = 0
    }
  }

  if not batch.is_empty() { mark_contested(edit contested, edit audiences, batch, plan) }

  Survey { rival_counts, contested }
}

pub fn Survey.pairs(self) -> i128 {
  claim result == @rival_counts.sum()

  @rival_counts.sum(count => i128(count))
}

// A writer, and the later ones that it collides with.
data Rivals { writer: Size, later: List<Size> }

fn Rivals.of(writer: Size, writers: [Worker]) -> Rivals {
  proved require writer < writers.size, have_axes(writers, writers[writer].selection.size)
  claim result.writer == writer and result.are_true(writers)
  claim result.later.size == rival_count(writers, writer)

  axes = writers[writer].selection
  var later = List<Size>()
  for other in writer + 1..writers.size {
    invariant later.size
      == range_list(writer + 1, other)
        .filter(at => 0 <= at < writers.size and meet(axes, writers[at].selection)).size

    if selection.intersect(axes, writers[other].selection) { later.push(other) }
  }

  Rivals { writer, later }
}

// Those of a writer's pairs that may yet warn a reader, and the readers to try them on.
data Trial { rivals: Rivals, readers: Span }

fn Trial.of(rivals: Rivals, edit audiences: [Audience], contested: [Bool], plan: Plan) -> Trial {
  proved require rivals.are_among(plan.writers), are_audiences(audiences, contested, plan)
  claim are_audiences(audiences, contested, plan) and result.rivals.are_among(plan.writers)

  // No warning is lost with the pairs and the readers that are left out.
  claim every at, reader in plan.readers {
    if not contested[at] {
      result.warns(at, reader.selection, plan.writers)
        == rivals.contest(reader.selection, plan.writers)
    }
  }

  own = audiences[rivals.writer].span
  var later = List<Size>(), readers = Span.empty()
  for other in rivals.later {
    invariant every kept in later { rivals.later.has(kept) }

    audiences[other].narrow_if_due(plan.writers[other].selection, plan.readers, contested)
    common = own.intersection(audiences[other].span)
    if not common.is_empty() {
      later.push(other)
      readers = readers.joined(common)
    }
  }

  Trial { rivals: Rivals { writer: rivals.writer, later }, readers }
}

fn mark_contested(
  edit contested: List<Bool>,
  edit audiences: [Audience],
  batch: [Trial],
  plan: Plan,
) {
  proved require are_audiences(audiences, contested, plan)
  proved require every trial in batch { trial.rivals.are_among(plan.writers) }
  claim are_audiences(audiences, contested, plan)
  claim contested.size == plan.readers.size and every at, reader in plan.readers {
    contested[at] == ((old contested)[at] or has_pair(at, reader.selection, batch, plan.writers))
  }

  for at, reader in plan.readers {
    if not contested[at] {
      contested[at] = meets_a_pair(at, reader.selection, edit audiences, batch, plan.writers)
    }
  }
}

// A writer is compared with the target only once as a rival, however many of the batch's pairs it's
// in. That's what the batches are for: a comparison for each pair and reader would be far slower.
fn meets_a_pair(
  reader: Size,
  target: [Pattern],
  edit audiences: [Audience],
  batch: [Trial],
  writers: [Worker],
) -> Bool {
  proved require have_axes(writers, target.size), audiences.size == writers.size
  proved require every trial in batch { trial.rivals.are_among(writers) }
  claim result == has_pair(reader, target, batch, writers)
  claim every at, each in audiences { each.span == (old audiences)[at].span }

  var misses = List.filled(writers.size, false)
  for trial in batch {
    invariant are_misses(misses, target, writers)

    Rivals { writer, later } = trial.rivals
    if not trial.readers.has(reader) { continue }
    if not selection.intersect(target, writers[writer].selection) { continue }
    for other in later {
      if misses[other] { continue }
      if selection.intersect(target, writers[other].selection) { return true }
      audiences[other].note_miss()
      misses[other] = true
    }
  }

  false
}
