// The words of each line in a report, from top to bottom. report.stet chooses the lines.
part of report

fn write_summary(plan: Plan, size: Nat, add: fn([u8]) fails io.Error) {
  lengths = plan.shape.map(length => length.with_commas()).join(" x ")
  add("Array: {lengths} ({cells(size)})\n")
  writers = plan.writers.size.with_noun("writer", "writers")
  add("Workers: {writers}, {plan.readers.size.with_noun("reader", "readers")}\n")
}

fn write_total(pairs: i128, add: fn([u8]) fails io.Error) {
  add("\nCollisions: {if pairs == 0 { "none" } else { pairs.text().with_commas() }}\n")
}

fn write_pair(first: Size, rival: Overlap, writers: [Worker], add: fn([u8]) fails io.Error) {
  proved require first < rival.writer < writers.size
  proved require rival.is_true(writers[first].selection, writers)

  names = "{writers[first].name} and {writers[rival.writer].name}"
  add("  {names} share {cells(rival.count)}, first at {rival.cell}\n")
}

fn write_reader_heading(reader: Worker, size: Nat, add: fn([u8]) fails io.Error) {
  add("\nReader {reader.name}: {cells(size)}\n")
}

fn write_suppliers(suppliers: [Overlap], writers: [Worker], add: fn([u8]) fails io.Error) {
  proved require every each in suppliers { each.writer < writers.size }

  for each in suppliers {
    add("  {writers[each.writer].name} supplies {cells(each.count)}, first at {each.cell}\n")
  }
}

fn write_warning_and_gaps(reader: Coverage, add: fn([u8]) fails io.Error) {
  match reader {
    :full => {}
    :gaps(gaps) => add("  No writer for {describe(gaps)}.\n")
    :contested(at_least) => {
      add("  Some of these writers collide, so their counts may overlap and hide gaps.\n")
      if at_least is some(gaps) { add("  No writer for at least {describe(gaps)}.\n") }
    }
  }
}

fn write_verdict(array: Coverage, add: fn([u8]) fails io.Error) {
  add("\nCoverage: {verdict(array)}\n")
}

fn verdict(array: Coverage) -> Text {
  match array {
    :full => "full. Every cell has exactly one writer."
    :gaps(gaps) => "not full. No writer for {describe(gaps)}."
    :contested(none) => "not full. Writers collide, which may hide gaps."
    :contested(some(gaps)) => "not full. Writers collide. No writer for at least {describe(gaps)}."
  }
}

fn describe(gaps: Gaps) -> Text { "{cells(gaps.count)}, such as {gaps.cell}" }

fn cells(count: Nat) -> Text {
  "{count.decimal().with_commas()} {if count.to_u64() == 1 { "cell" } else { "cells" }}"
}
