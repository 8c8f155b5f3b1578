// Words the findings about a plan.
import big { Nat }
import io
import ./overlap { Collisions }
import ./plan { Plan, Worker }
import ./selection

// Passes the report to `add` in pieces, since it can have a line for every pair of workers. Returns
// true if it found nothing wrong.
pub fn write(plan: Plan, add: fn([u8]) fails io.Error) -> Bool {
  collisions = overlap.collisions(plan.writers)
  write_summary(plan, add)
  write_collisions(plan.writers, collisions, add)
  collisions.all(found => found.is_empty())
}

fn write_summary(plan: Plan, add: fn([u8]) fails io.Error) {
  lengths = plan.shape.map(length => length.with_commas()).join(" x ")
  add("Array: {lengths} ({cells(selection.count(selection.whole(plan.shape)))})\n")
  writers = plan.writers.size.with_noun("writer", "writers")
  add("Workers: {writers}, {plan.readers.size.with_noun("reader", "readers")}\n")
}

fn write_collisions(writers: [Worker], collisions: Collisions, add: fn([u8]) fails io.Error) {
  pairs = collisions.sum(found => found.size)
  add("\nCollisions: {if pairs == 0 { "none" } else { pairs.with_commas() }}\n")
  for first, found in collisions {
    for each in found {
      names = "{writers[first].name} and {writers[each.writer].name}"
      add("  {names} share {cells(each.count)}, first at {each.cell}\n")
    }
  }
}

fn cells(count: Nat) -> Text {
  "{count.decimal().with_commas()} {if count.to_u64() == 1 { "cell" } else { "cells" }}"
}
