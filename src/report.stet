// Words the findings about a plan.
import big { Nat }
import io
import ./coverage { Coverage, Gaps, Supply }
import ./overlap { Collisions }
import ./plan { Plan, Worker }
import ./selection

// Passes the report to `add` in pieces, since it can have a line for every pair of workers. Returns
// true if the array is fully covered.
pub fn write(plan: Plan, add: fn([u8]) fails io.Error) -> Bool {
  claim if succeeds { result == coverage.is_covered(plan) }
  claim if succeeds { result == coverage.is_written_once(plan) }
  claim if succeeds {
    write_collisions called and write_reader.calls.size == plan.readers.size
  }

  claim before write_collisions(writers, _, _) { writers == plan.writers }
  claim before write_reader(reader, _, writers, _) {
    writers == plan.writers and plan.readers.get(write_reader.calls.size) == reader
  }

  collisions = overlap.collisions(plan.writers)
  whole = selection.whole(plan.shape)
  array = coverage.supply(whole, plan.writers, collisions)
  proof coverage.full_array(plan, whole)
  write_summary(plan, array.size, add)
  write_collisions(plan.writers, collisions, add)
  for reader in plan.readers {
    supply = coverage.supply(reader.selection, plan.writers, collisions)
    write_reader(reader, supply, plan.writers, add)
  }

  add("\nCoverage: {verdict(array.coverage)}\n")
  array.coverage is :full
}

fn write_summary(plan: Plan, size: Nat, add: fn([u8]) fails io.Error) {
  lengths = plan.shape.map(length => length.with_commas()).join(" x ")
  add("Array: {lengths} ({cells(size)})\n")
  writers = plan.writers.size.with_noun("writer", "writers")
  add("Workers: {writers}, {plan.readers.size.with_noun("reader", "readers")}\n")
}

fn write_collisions(writers: [Worker], collisions: Collisions, add: fn([u8]) fails io.Error) {
  proved require overlap.are_collisions(collisions, writers)
  proved require every found in collisions {
    every each in found { each.writer < writers.size }
  }

  pairs = collisions.sum(found => i128(found.size))
  add("\nCollisions: {if pairs == 0 { "none" } else { pairs.text().with_commas() }}\n")
  for first, found in collisions {
    for each in found {
      names = "{writers[first].name} and {writers[each.writer].name}"
      add("  {names} share {cells(each.count)}, first at {each.cell}\n")
    }
  }
}

fn write_reader(reader: Worker, supply: Supply, writers: [Worker], add: fn([u8]) fails io.Error) {
  proved require supply.is_true(reader.selection, writers)
  proved require every each in supply.suppliers { each.writer < writers.size }

  add("\nReader {reader.name}: {cells(supply.size)}\n")
  for each in supply.suppliers {
    add("  {writers[each.writer].name} supplies {cells(each.count)}, first at {each.cell}\n")
  }

  match supply.coverage {
    :full => {}
    :gaps(gaps) => add("  No writer for {describe(gaps)}.\n")
    :contested(at_least) => {
      add("  Some of these writers collide, so their counts may overlap and hide gaps.\n")
      if at_least is some(gaps) { add("  No writer for at least {describe(gaps)}.\n") }
    }
  }
}

fn verdict(array: Coverage) -> Text {
  match array {
    :full => "full. Every cell has exactly one writer."
    :gaps(gaps) => "not full. No writer for {describe(gaps)}."
    :contested(none) => "not full. Writers collide, which may hide gaps."
    :contested(some(gaps)) => "not full. Writers collide. No writer for at least {describe(gaps)}."
  }
}

fn describe(gaps: Gaps) -> Text { "{cells(gaps.count)}, such as {gaps.cell}" }

fn cells(count: Nat) -> Text {
  "{count.decimal().with_commas()} {if count.to_u64() == 1 { "cell" } else { "cells" }}"
}
