// Puts overlaps in order, with the largest first. There can be far too many colliding pairs to
// keep, so they're found a batch at a time, by comparing the writers again for each batch.
part proofs/ranking

import big { Nat }
import ./overlap { Overlap }
import ./plan { Worker, have_axes }
import ./selection { shared }
import ./survey { Survey }

// A batch has room for this many pairs for each of the plan's writers, and for as many more as fit
// in a fixed allowance of memory. The more room it has, the less often the writers are compared.
const batch_pairs_per_writer = 32
pub const allowance_bytes = 200_000_000

// `ranked` has the same overlaps, with none above a larger one, and equal ones in the same order.
pub spec fn is_largest_first(ranked: [Overlap], overlaps: [Overlap]) -> Bool {
  is_permutation(ranked, overlaps)
    and ranked.sorted((a, b) => a.count.value() > b.count.value())
    and keeps_ties(ranked, overlaps, (a, b) => a.count.value() > b.count.value())
}

pub fn largest_first(take overlaps: List<Overlap>) -> List<Overlap> {
  claim is_largest_first(result, old overlaps)
  claim terminates

  overlaps.sort_with((a, b) => a.count.compare(b.count) > 0)
  overlaps
}

// Two writers that collide, by their positions in the plan, and how many cells they share.
pub data Pair { first: Size, second: Size, count: Nat }

pub spec fn shared_by(writers: [Worker], first: Int, second: Int) -> Int {
  if 0 <= first < second < writers.size {
    shared(writers[first].selection, writers[second].selection)
  } else {
    0
  }
}

pub spec fn Pair.is_true(self, writers: [Worker]) -> Bool {
  @count.value() > 0 and @count.value() == shared_by(writers, @first, @second)
}

pub spec fn Pair.is_above(self, count: Int, first: Int, second: Int) -> Bool {
  @count.value() > count
    or (@count.value() == count and (@first < first or (@first == first and @second < second)))
}

// The two writers collide, and come after `reached` in the list, which is none at its start.
pub spec fn is_pending(reached: Pair?, writers: [Worker], first: Int, second: Int) -> Bool {
  count = shared_by(writers, first, second)
  count > 0 and if reached is some(last) { last.is_above(count, first, second) }
}

pub spec fn pending_count(reached: Pair?, writers: [Worker]) -> Int {
  range_list(0, writers.size).sum(first => pending_rivals(reached, writers, first))
}

pub spec fn is_end(reached: Pair?, writers: [Worker]) -> Bool {
  every first in 0..writers.size {
    every second in 0..writers.size { not is_pending(reached, writers, first, second) }
  }
}

// This pair comes after `reached`, and no other lies between them.
pub spec fn Pair.is_next(self, reached: Pair?, writers: [Worker]) -> Bool {
  @is_true(writers)
    and is_pending(reached, writers, @first, @second)
    and every first in 0..writers.size {
      every second in 0..writers.size {
        is_pending(reached, writers, first, second)
          == (is_pending(self, writers, first, second) or (first == @first and second == @second))
      }
    }
}

fn Pair.precedes(self, other: Pair) -> Bool {
  claim result == @is_above(other.count.value(), other.first, other.second)

  sign = @count.compare(other.count)
  if sign != 0 { sign > 0 } else { (@first, @second) < (other.first, other.second) }
}

// The first shared cell is only found now, so that a batch needn't hold it.
pub fn Pair.overlap(self, writers: [Worker]) -> Overlap {
  proved require @is_true(writers), have_axes(writers, writers[@first].selection.size)
  claim result.writer == @second and result.is_true(writers[@first].selection, writers)

  cell = selection.first_shared(writers[@first].selection, writers[@second].selection)
  Overlap { writer: @second, count: @count, cell: cell else panic("a pair's writers collide") }
}

// A stretch of the whole list. It ends with `cutoff`, or if that's none, where the list does.
pub data Batch { pairs: List<Pair> = [], cutoff: Pair? = none }

// The pair that comes before position `at` of a batch that follows `reached`.
pub spec fn Batch.previous(self, at: Int, reached: Pair?) -> Pair? {
  if 0 < at <= @pairs.size { @pairs[at - 1] } else { reached }
}

pub spec fn Batch.continues(self, reached: Pair?, writers: [Worker]) -> Bool {
  last = @previous(@pairs.size, reached)
  (every at, pair in @pairs { pair.is_next(@previous(at, reached), writers) })
    and if @cutoff is none { is_end(last, writers) } else { @pairs.size > 0 and @cutoff == last }
}

fn Batch.reaches(self, pair: Pair) -> Bool {
  if @cutoff is some(cutoff) { not cutoff.precedes(pair) } else { true }
}

fn Batch.sort(edit self) {
  proved require are_distinct(@pairs)
  claim are_distinct(@pairs) and are_ranked(@pairs)
  claim @pairs.size == old @pairs.size and @cutoff == old @cutoff
  claim every pair in @pairs { (old @pairs).has(pair) }
  claim every pair in old @pairs { @pairs.has(pair) }

  @pairs.sort_with((a, b) => a.precedes(b))
}

// A batch that's full leaves its smallest quarter for a later one.
fn Batch.offer(edit self, take pair: Pair, room: Size) {
  proved require room > 0, are_distinct(@pairs), not @has(pair.first, pair.second)
  proved require @ends_at_cutoff()
  claim are_distinct(@pairs) and @ends_at_cutoff()
  claim every kept in @pairs { kept == old pair or (old @pairs).has(kept) }

  // The cutoff only moves up, and whatever it reaches is kept.
  claim if old @cutoff is some(was) { @cutoff is some(now) and not was.precedes(now) }
  claim every had in old @pairs {
    if @reaches(had) { @pairs.has(had) }
  }

  claim if @reaches(old pair) { @pairs.has(old pair) }

  if not @reaches(pair) { return }
  @pairs.push(pair)
  if @pairs.size >= room {
    @sort()
    @pairs.truncate(room - room / 4)
    @cutoff = @pairs[@pairs.size - 1]
  }
}

pub type Ranking {
  // The last pair that's been handed out.
  pub readonly reached: Pair? = none,
  // For each writer, the most cells that it can share with a later one, in a pair that's still to
  // come. That spares most writers from most batches if their counts are alike.
  ceilings: List<Nat>,
  // How many pairs a batch may hold.
  room: Size,
}

pub spec fn Ranking.is_of(self, writers: [Worker]) -> Bool {
  @ceilings.size == writers.size
    and (@room > 0 or writers.is_empty())
    and every first, ceiling in @ceilings { is_ceiling(ceiling, @reached, writers, first) }
}

// `allowance` is how many bytes a batch may take beyond what it has for each writer.
pub fn Ranking.new(writers: [Worker], collisions: Survey, allowance: Size) -> Ranking {
  proved require collisions.counts_rivals(writers)
  claim result.is_of(writers) and result.reached is none
  claim terminates

  ceilings = List.filled_by(writers.size, at => {
    if collisions.rival_counts[at] > 0 {
      selection.count(writers[at].selection)
    } else {
      Nat.zero()
    }
  })

  prove every first, ceiling in ceilings { is_ceiling(ceiling, none, writers, first) } by {
    survey.no_rivals(writers, first)
  }

  limbs = ceilings.max_by(ceiling => ceiling.limbs.size)?.limbs.size else 0
  affordable = batch_pairs_per_writer * writers.size + allowance / bytes_per_pair(limbs)

  // With one place to spare, a batch of all the pairs is never full.
  Ranking { ceilings, room: Size(min(collisions.pairs() + 1, affordable)) }
}

// The most that a pair takes in a batch, if its count has up to this many 64-bit limbs. The Pair is
// 40 bytes, and sorting needs as much again. The limbs may have one spare, and the allocator may
// round them up to twice their size.
fn bytes_per_pair(limbs: Size) -> Int { 2 * 40 + 2 * 8 * (limbs + 1) }

// Returns the pairs that follow the last batch's cutoff, in order.
pub fn Ranking.next_batch(edit self, writers: [Worker]) -> Batch {
  proved require @is_of(writers)
  proved require every writer in writers { have_axes(writers, writer.selection.size) }
  claim result.continues(old @reached, writers)
  claim if result.cutoff is not none { @reached == result.cutoff and @is_of(writers) }
  claim terminates

  // The most promising writers go first, so that the cutoff soon rules the others out.
  var turns = List.filled_by(writers.size, at => Size(at))
  turns.sort_with((a, b) => @ceilings[a].compare(@ceilings[b]) > 0)

  var batch = Batch {}
  batch.pairs.reserve(@room)
  for turn, first in turns {
    invariant @is_of(writers) and @reached == old @reached
    invariant batch.is_sound(@reached, writers)
    invariant every pair in batch.pairs {
      every later in turn..turns.size { pair.first != turns[later] }
    }

    invariant every done in 0..turn {
      every second in 0..writers.size { batch.covers(@reached, writers, turns[done], second) }
    }

    best_possible = Pair { first, second: first, count: @ceilings[first] }
    if not best_possible.count.is_zero() and batch.reaches(best_possible) {
      @ceilings[first] = batch.offer_rivals(first, @reached, writers, @room)
    }
  }

  prove every first in 0..writers.size {
    every second in 0..writers.size { batch.covers(@reached, writers, first, second) }
  }

  batch.sort()
  proof whole_batch(batch, @reached, writers)
  @reached = batch.cutoff
  batch
}

// Offers those of a writer's pairs with later ones that follow `reached`. Returns their largest
// count, which is 0 if there are none.
fn Batch.offer_rivals(
  edit self,
  first: Size,
  reached: Pair?,
  writers: [Worker],
  room: Size,
) -> Nat {
  proved require first < writers.size, room > 0, have_axes(writers, writers[first].selection.size)
  proved require @is_sound(reached, writers), every pair in @pairs { pair.first != first }
  claim @is_sound(reached, writers) and is_ceiling(result, reached, writers, first)
  claim every pair in @pairs { pair.first == first or (old @pairs).has(pair) }
  claim every second in 0..writers.size { @covers(reached, writers, first, second) }
  claim @covers_as_much(old self, reached, writers)

  axes = writers[first].selection
  var largest = Nat.zero()
  for second in first + 1..writers.size {
    invariant @is_sound(reached, writers)
    invariant @covers_as_much(old self, reached, writers)
    invariant every pair in @pairs {
      if pair.first == first { pair.second < second } else { (old @pairs).has(pair) }
    }

    invariant every done in 0..second { @covers(reached, writers, first, done) }

    if not selection.intersect(axes, writers[second].selection) { continue }
    pair = Pair { first, second, count: selection.count_shared(axes, writers[second].selection) }
    if reached is some(last) and not last.precedes(pair) { continue }

    if pair.count.compare(largest) > 0 { largest = pair.count }
    @offer(pair, room)
  }

  largest
}
