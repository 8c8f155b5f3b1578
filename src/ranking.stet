// Puts overlaps in order, with the largest first. There can be far too many colliding pairs to
// keep, so they're found a batch at a time, by comparing the writers again for each batch.
import big { Nat }
import ./overlap { Overlap }
import ./plan { Worker, have_axes }
import ./selection
import ./survey { Survey }

// A batch has room for this many pairs for each of the plan's writers. With more room, the writers
// would be compared less often.
const batch_pairs_per_writer = 32

// The sort is stable, so equal counts keep their order.
pub fn largest_first(take overlaps: List<Overlap>) -> List<Overlap> {
  overlaps.sort_with((a, b) => a.count.compare(b.count) > 0)
  overlaps
}

// Two writers that collide, by their positions in the plan, and how many cells they share.
pub data Pair { first: Size, second: Size, count: Nat }

fn Pair.precedes(self, other: Pair) -> Bool {
  sign = @count.compare(other.count)
  if sign != 0 { sign > 0 } else { (@first, @second) < (other.first, other.second) }
}

// The first shared cell is only found now, so that a batch needn't hold it.
pub fn Pair.overlap(self, writers: [Worker]) -> Overlap {
  cell = selection.first_shared(writers[@first].selection, writers[@second].selection)
  Overlap { writer: @second, count: @count, cell: cell else panic("a pair's writers collide") }
}

// A stretch of the whole list. It ends with `cutoff`, or if that's none, where the list does.
pub data Batch { pairs: List<Pair> = [], cutoff: Pair? = none }

fn Batch.reaches(self, pair: Pair) -> Bool {
  if @cutoff is some(cutoff) { not cutoff.precedes(pair) } else { true }
}

fn Batch.sort(edit self) { @pairs.sort_with((a, b) => a.precedes(b)) }

// A batch that's full leaves its smallest quarter for a later one.
fn Batch.offer(edit self, take pair: Pair, room: Int) {
  if not @reaches(pair) { return }
  @pairs.push(pair)
  if @pairs.size >= room {
    @sort()
    @pairs.truncate(room - room / 4)
    @cutoff = @pairs[@pairs.size - 1]
  }
}

pub type Ranking {
  // The last pair that's been handed out.
  reached: Pair? = none,
  // For each writer, the most cells that it can share with a later one, in a pair that's still to
  // come. That spares most writers from most batches if their counts are alike.
  ceilings: List<Nat>,
}

pub fn Ranking.new(writers: [Worker], collisions: Survey) -> Ranking {
  ceilings = List.filled_by(writers.size, at => {
    if collisions.rival_counts[at] > 0 {
      selection.count(writers[at].selection)
    } else {
      Nat.zero()
    }
  })

  Ranking { ceilings }
}

// Returns the pairs that follow the last batch's cutoff, in order.
pub fn Ranking.next_batch(edit self, writers: [Worker]) -> Batch {
  // The most promising writers go first, so that the cutoff soon rules the others out.
  var turns = List.filled_by(writers.size, at => Size(at))
  turns.sort_with((a, b) => @ceilings[a].compare(@ceilings[b]) > 0)

  var batch = Batch {}
  for first in turns {
    best_possible = Pair { first, second: first, count: @ceilings[first] }
    if not best_possible.count.is_zero() and batch.reaches(best_possible) {
      @ceilings[first] = batch.offer_rivals(first, @reached, writers)
    }
  }

  batch.sort()
  @reached = batch.cutoff
  batch
}

// Offers those of a writer's pairs with later ones that follow `reached`. Returns their largest
// count, which is 0 if there are none.
fn Batch.offer_rivals(edit self, first: Size, reached: Pair?, writers: [Worker]) -> Nat {
  axes = writers[first].selection
  var largest = Nat.zero()
  for second in first + 1..writers.size {
    if not selection.intersect(axes, writers[second].selection) { continue }
    pair = Pair { first, second, count: selection.count_shared(axes, writers[second].selection) }
    if reached is some(last) and not last.precedes(pair) { continue }

    if pair.count.compare(largest) > 0 { largest = pair.count }
    @offer(pair, batch_pairs_per_writer * writers.size)
  }

  largest
}
