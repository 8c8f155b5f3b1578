// Chooses a report's lines and their order. Its claims say that each pair, reader and supplier is
// listed once, and in its place. The lines' words are in wording.stet.
part wording, proofs/report

import big { Nat }
import io
import ./coverage { Coverage, Gaps, Supply }
import ./overlap { Overlap }
import ./plan { Plan, Worker, have_axes }
import ./ranking { Pair, Ranking }
import ./selection { Cell, meet, selects }
import ./survey { Survey }

// How the collisions, and each reader's suppliers, are listed.
pub type Order = as_planned | largest_first

// Passes the report to `add` in pieces, since it can have a line for every pair of workers. Returns
// true if the array is fully covered.
//
// Only tests pass `allowance`. It's the memory, in bytes, that ranking the collisions may take
// beyond what the plan's size allows. A smaller one gives the same report, but may take longer.
pub fn write(
  plan: Plan,
  order: Order,
  add: fn([u8]) fails io.Error,
  allowance: Size = ranking.allowance_bytes,
) -> Bool {
  claim if succeeds { result == coverage.is_covered(plan) }
  claim if succeeds { result == coverage.is_written_once(plan) }
  claim if succeeds {
    write_collisions called and write_reader.calls.size == plan.readers.size
  }

  claim before write_collisions(writers, _, given, _, _) {
    writers == plan.writers and given == order
  }

  claim before write_reader(reader, _, writers, given, _) {
    writers == plan.writers
      and given == order
      and plan.readers.get(write_reader.calls.size) == reader
  }

  collisions = Survey.of(plan)
  whole = selection.whole(plan.shape)
  proof coverage.full_array(plan, whole)
  proof survey.counts_add_up(collisions, plan.writers)
  array = coverage.supply(whole, plan.writers, collisions.pairs() > 0)
  write_summary(plan, array.size, add)
  write_collisions(plan.writers, collisions, order, allowance, add)
  for at, reader in plan.readers {
    supply = coverage.supply(reader.selection, plan.writers, collisions.contested[at])
    write_reader(reader, supply, plan.writers, order, add)
  }

  write_verdict(array.coverage, add)
  array.coverage is :full
}

fn write_collisions(
  writers: [Worker],
  collisions: Survey,
  order: Order,
  allowance: Size,
  add: fn([u8]) fails io.Error,
) {
  proved require collisions.counts_rivals(writers)
  proved require every writer in writers { have_axes(writers, writer.selection.size) }

  // The total comes first, and is the number of pairs that follow it.
  claim before write_pair(_, _, _, _) { write_total called }
  claim before write_total(pairs, _) { pairs == survey.pairs_before(writers, writers.size) }
  claim if succeeds {
    write_total.calls.size == 1
      and write_pair.calls.size == survey.pairs_before(writers, writers.size)
  }

  // The pairs are in the order that was asked for, so none is listed twice.
  claim before write_pair(first, rival, _, _) {
    match order {
      :as_planned => keeps_plan_order(first, rival.writer)
      :largest_first => keeps_largest_first_order(rival.count.value(), first, rival.writer)
    }
  }

  // The worst collision is never hidden below a smaller one.
  claim before write_pair(_, rival, _, _) {
    if order is :largest_first {
      every write_pair(_, above, _, _) returned _ { above.count.value() >= rival.count.value() }
    }
  }

  // Whichever cell two writers both select, their pair is listed.
  claim if succeeds {
    every second in 0..writers.size {
      every first in 0..second {
        every cell: Cell {
          if selects(writers[first].selection, cell) and selects(writers[second].selection, cell) {
            was_listed(first, second)
          }
        }
      }
    }
  }

  write_total(collisions.pairs(), add)
  match order {
    :as_planned => write_planned_pairs(writers, collisions, add)
    :largest_first => write_ranked_pairs(writers, collisions, allowance, add)
  }

  proof overlap.sharers_meet(writers)
}

fn write_planned_pairs(writers: [Worker], collisions: Survey, add: fn([u8]) fails io.Error) {
  proved require collisions.counts_rivals(writers)
  proved require every writer in writers { have_axes(writers, writer.selection.size) }
  claim before write_pair(first, rival, _, _) { keeps_plan_order(first, rival.writer) }
  claim if succeeds { has_listed_all(writers) }

  for first, count in collisions.rival_counts {
    invariant write_pair.calls.size == survey.pairs_before(writers, first)
    invariant every second in 0..writers.size {
      every earlier in 0..min(first, second) {
        if meet(writers[earlier].selection, writers[second].selection) {
          was_listed(earlier, second)
        }
      }
    }

    proof survey.no_rivals(writers, first)
    if count > 0 { write_rivals(first, writers, add) }
  }
}

// Lists one writer's collisions with the writers that come after it.
fn write_rivals(first: Size, writers: [Worker], add: fn([u8]) fails io.Error) {
  proved require first < writers.size, have_axes(writers, writers[first].selection.size)
  claim before write_pair(writer, rival, _, _) {
    writer == first and keeps_plan_order(first, rival.writer)
  }

  claim if succeeds { keeps_plan_order(first + 1, 0) }
  claim if succeeds { write_pair.calls.size == survey.rival_count(writers, first) }
  claim if succeeds {
    every second in first + 1..writers.size {
      if meet(writers[first].selection, writers[second].selection) { was_listed(first, second) }
    }
  }

  axes = writers[first].selection
  rivals = overlap.overlaps(axes, writers, first + 1)
  for rival in rivals { write_pair(first, rival, writers, add) }

  prove every second in first + 1..writers.size {
    if meet(axes, writers[second].selection) {
      any rival in rivals { rival.writer == second }
    }
  } by {
    overlap.is_listed(rivals, axes, writers, first + 1, second)
  }
}

// That there's a last batch is only tested. `claim terminates` can't be proved here, since `add`
// may wait forever.
fn write_ranked_pairs(
  writers: [Worker],
  collisions: Survey,
  allowance: Size,
  add: fn([u8]) fails io.Error,
) {
  proved require collisions.counts_rivals(writers)
  proved require every writer in writers { have_axes(writers, writer.selection.size) }
  claim before write_pair(first, rival, _, _) {
    keeps_largest_first_order(rival.count.value(), first, rival.writer)
  }

  claim if succeeds { has_listed_all(writers) }

  var ranked = Ranking.new(writers, collisions, allowance)
  proof ranking.all_are_pending(writers)
  loop {
    invariant ranked.is_of(writers) and has_listed_up_to(ranked.reached, writers)

    spec start = ranked.reached
    batch = ranked.next_batch(writers)
    for at, pair in batch.pairs {
      invariant has_listed_up_to(batch.previous(at, start), writers)

      proof ranking.one_less_is_pending(batch.previous(at, start), pair, writers)
      write_pair(pair.first, pair.overlap(writers), writers, add)
    }

    if batch.cutoff is none {
      proof ranking.none_is_pending(batch.previous(batch.pairs.size, start), writers)
      return
    }
  }
}

fn write_reader(
  reader: Worker,
  supply: Supply,
  writers: [Worker],
  order: Order,
  add: fn([u8]) fails io.Error,
) {
  proved require supply.is_true(reader.selection, writers)
  proved require every each in supply.suppliers { each.writer < writers.size }
  claim if succeeds { write_suppliers.calls.size == 1 }
  claim before write_suppliers(listed, _, _) {
    match order {
      :as_planned => listed == supply.suppliers
      :largest_first => ranking.is_largest_first(listed, supply.suppliers)
    }
  }

  write_reader_heading(reader, supply.size, add)
  match order {
    :as_planned => write_suppliers(supply.suppliers, writers, add)
    :largest_first => write_suppliers(ranking.largest_first(supply.suppliers), writers, add)
  }

  write_warning_and_gaps(supply.coverage, add)
}
