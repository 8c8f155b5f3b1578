// Finds the readers to warn. Those are the contested ones, which have two suppliers that collide.
//
// The survey hands over each writer's collisions as it finds them. There can be far too many pairs
// to keep, or to try on every reader, so the search works like this:
//
// 1. Each writer has an `Audience`: a span of the plan's readers, outside which it supplies none
//    that's still to be warned. At first that's all the readers.
// 2. A pair can only warn a reader in both its writers' spans. One writer's pairs make a `Trial`,
//    which leaves out those whose spans don't overlap.
// 3. Trials wait in a queue. When that's full, and at the end, they're tried together on each
//    reader that hasn't been warned, and the queue is emptied.
// 4. A rival that turns out not to supply a reader has a miss. Once its misses have cost as much as
//    narrowing its span would, the span is narrowed, so that step 2 leaves out more from then on.
part proofs/warnings

import ./audience { Audience, Span }
import ./coverage { suppliers_are_disjoint }
import ./pattern { Pattern }
import ./plan { Plan, Worker, have_axes }
import ./selection { meet }

// The queue is full once it has this many pairs for each of the plan's writers.
const queued_pairs_per_writer = 32

pub type Search {
  contested: List<Bool>,      // For each reader, whether it's been warned so far.
  audiences: List<Audience>,  // One for each writer.
  queue: List<Trial> = [],
  queued_pairs: Int = 0,
}

// The pairs of `writer` with each of `kept_rivals`, and the readers to try them on. Its other
// rivals can't warn any further reader.
data Trial { writer: Size, kept_rivals: List<Size>, readers: Span }

// `rivals` has just those of the later writers that collide with `writer`.
pub spec fn are_rivals(rivals: [Size], writer: Size, writers: [Worker]) -> Bool {
  are_among(writer, rivals, writers) and every other in 0..writers.size {
    rivals.has(other)
      == (other > writer and meet(writers[writer].selection, writers[other].selection))
  }
}

// The pairs of the first `added` writers have been added. Any reader that they contest has been
// warned, or will be by a trial in the queue.
pub spec fn Search.has_pairs_before(self, added: Int, plan: Plan) -> Bool {
  @fits(plan)
    and @queued_pairs <= queued_pairs_per_writer * plan.writers.size
    and every at, reader in plan.readers {
      (@contested[at] or has_pair(at, reader.selection, @queue, plan.writers))
        == is_contested_before(reader.selection, plan.writers, added)
    }
}

pub fn Search.new(plan: Plan) -> Search {
  claim result.has_pairs_before(0, plan)

  Search {
    contested: List.filled(plan.readers.size, false),
    audiences: List.filled(plan.writers.size, Audience.new(plan.readers.size)),
  }
}

// Call this for each writer, in the plan's order.
pub fn Search.add_pairs(edit self, writer: Size, rivals: [Size], plan: Plan) {
  proved require @has_pairs_before(writer, plan), are_rivals(rivals, writer, plan.writers)
  claim @has_pairs_before(writer + 1, plan)

  trial = narrow_to_trial(writer, rivals, edit @audiences, @contested, plan)
  @queued_pairs += trial.kept_rivals.size
  if not trial.kept_rivals.is_empty() { @queue.push(trial) }
  if @queued_pairs >= queued_pairs_per_writer * plan.writers.size { @run_queue(plan) }
}

// Returns, for each reader, whether it's contested.
pub fn Search.finish(take self, plan: Plan) -> List<Bool> {
  proved require @has_pairs_before(plan.writers.size, plan)
  claim result.size == plan.readers.size and every at, reader in plan.readers {
    result[at] == not suppliers_are_disjoint(reader.selection, plan.writers)
  }

  if not @queue.is_empty() { @run_queue(plan) }
  take @contested
}

// Narrows those of the rivals' audiences that are due, and keeps the pairs that may yet warn a
// reader.
fn narrow_to_trial(
  writer: Size,
  rivals: [Size],
  edit audiences: [Audience],
  contested: [Bool],
  plan: Plan,
) -> Trial {
  proved require are_among(writer, rivals, plan.writers), are_audiences(audiences, contested, plan)
  claim are_audiences(audiences, contested, plan) and result.is_among(plan.writers)

  // No warning is lost with the pairs and the readers that are left out.
  claim every at, reader in plan.readers {
    if not contested[at] {
      result.warns(at, reader.selection, plan.writers)
        == contest(writer, rivals, reader.selection, plan.writers)
    }
  }

  own = audiences[writer].span
  var kept_rivals = List<Size>(), readers = Span.empty()
  for other in rivals {
    invariant every kept in kept_rivals { rivals.has(kept) }

    audiences[other].narrow_if_due(plan.writers[other].selection, plan.readers, contested)
    common = own.intersection(audiences[other].span)
    if not common.is_empty() {
      kept_rivals.push(other)
      readers = readers.joined(common)
    }
  }

  Trial { writer, kept_rivals, readers }
}

// Warns the readers that the queued trials contest, and empties the queue.
fn Search.run_queue(edit self, plan: Plan) {
  proved require @fits(plan)
  claim @fits(plan) and @queue.is_empty() and @queued_pairs == 0
  claim every at, reader in plan.readers {
    @contested[at]
      == ((old @contested)[at] or has_pair(at, reader.selection, old @queue, plan.writers))
  }

  for at, reader in plan.readers {
    if not @contested[at] {
      @contested[at] = run_trials(@queue, at, reader.selection, edit @audiences, plan.writers)
    }
  }

  @queue.clear()
  @queued_pairs = 0
}

// Tries the trials on one reader, whose selection is `target`, and notes each miss in the rival's
// audience. Returns true as soon as both writers of a pair supply the reader.
//
// A rival is compared with the reader only once, however many of the trials it's in. That's what
// the queue is for: a comparison for each pair and reader would be far slower.
fn run_trials(
  trials: [Trial],
  reader: Size,
  target: [Pattern],
  edit audiences: [Audience],
  writers: [Worker],
) -> Bool {
  proved require have_axes(writers, target.size), audiences.size == writers.size
  proved require every trial in trials { trial.is_among(writers) }
  claim result == has_pair(reader, target, trials, writers)
  claim every at, each in audiences { each.span == (old audiences)[at].span }

  var misses = List.filled(writers.size, false)
  for trial in trials {
    invariant are_misses(misses, target, writers)

    // Taking the trial apart first makes the inner loop quicker.
    Trial { writer, kept_rivals, readers } = trial
    if not readers.has(reader) { continue }
    if not selection.intersect(target, writers[writer].selection) { continue }
    for other in kept_rivals {
      if misses[other] { continue }
      if selection.intersect(target, writers[other].selection) { return true }
      audiences[other].note_miss()
      misses[other] = true
    }
  }

  false
}
