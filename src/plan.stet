// Reads a plan, which gives the array's shape and each worker's selection.
part proofs/plan

import ./listing
import ./pattern { Blocks, Natural, Pattern }
import ./selection { Selection, fits, is_inside }

pub data Worker { name: Text, selection: Selection }

// `shape` has the length of each axis.
pub type Plan {
  pub readonly shape: List<Natural>,
  pub readonly writers: List<Worker> = [],
  pub readonly readers: List<Worker> = [],
}
  claim all_fit(@writers, @shape) and all_fit(@readers, @shape)

pub spec fn all_fit(workers: [Worker], shape: [Natural]) -> Bool {
  every worker in workers { fits(worker.selection, shape) }
}

pub spec fn have_axes(workers: [Worker], axes: Int) -> Bool {
  every worker in workers { worker.selection.size == axes }
}

pub data BadPlan { line_number: Int?, message: Text }

type BadLine { message: Text }
type Role = writer | reader
type Field = start | spacing | block | count | stop

const byte_order_mark = "\u{feff}"

pub fn parse(input: [u8]) -> Plan {
  claim if succeeds { listing.spells(listing.lines_of(input), result) }
  claim terminates

  var parser = Parser {}
  spec lines = listing.lines_of(input)
  for index, line in (input.strip_prefix(byte_order_mark) else input).split('\n').list() {
    // So far, the plan has just what the earlier lines say.
    invariant has_read(parser.plan, lines[..index])

    spec before = parser.plan
    parser.read_line(line) catch e { fail BadPlan { line_number: index + 1, message: e.message } }
    proof one_more_line(before, parser.plan, lines[..index], lines[index])
  }

  take parser.plan else fail BadPlan { line_number: none, message: "the plan has no array line" }
}

type Parser { plan: Plan? = none, names: Set<(Role, Text)> = Set() }

fn Parser.read_line(edit self, line: [u8]) {
  claim if succeeds { adds_line(old @plan, @plan, listing.words_of(line)) }

  (content, comment) = line.cut('#')
  if comment is some(text) { check_comment(text) }

  words = (content.utf8() else fail BadLine { message: "the line isn't UTF-8" }).words().list()
  keyword = words.first() else return
  if keyword == "array" { return @read_array(words[1..]) }

  role = Role.from_name(keyword)
    else fail BadLine { message: "expected array, writer or reader, but found \"{keyword}\"" }
  @read_worker(role, words[1..])
}

// An editor or a terminal may start a new line at each of these, though a plan doesn't.
table line_break_name(c: Char) -> Str? {
  '\u{b}'    => "vertical tab"
  '\u{c}'    => "form feed"
  '\r'       => "carriage return"
  '\u{85}'   => "next-line character"
  '\u{2028}' => "line separator"
  '\u{2029}' => "paragraph separator"
  else       => none
}

// What follows a line break could look like a worker, which we'd skip as part of the comment.
fn check_comment(comment: [u8]) {
  var last_break: Str? = none
  for c in comment.utf8_lossy().chars {
    if last_break is some(name) and not c.is_space() {
      fail BadLine { message: "the comment goes on after a {name}" }
    }

    last_break = line_break_name(c) else last_break
  }
}

fn Parser.read_array(edit self, lengths: [Str]) {
  if @plan is not none { fail BadLine { message: "there's already an array line" } }
  if lengths.is_empty() {
    fail BadLine { message: "the array needs a length for each axis" }
  }

  @plan = Plan { shape: lengths.map(word => parse_number(word)) }
}

fn Parser.read_worker(edit self, role: Role, words: [Str]) {
  edit plan = @plan else fail BadLine { message: "the array line has to come before the workers" }
  name = words.first() else fail BadLine { message: "the {role.name} needs a name" }
  if name.chars.any(c => c.is_unsafe_to_print()) {
    fail BadLine { message: "the name has a control character" }
  }

  if not @names.add((role, copy name)) {
    fail BadLine { message: "there's already a {role.name} named \"{name}\"" }
  }

  worker = Worker { name, selection: parse_selection(words[1..], plan.shape) }
  match role {
    :writer => plan.writers.push(worker)
    :reader => plan.readers.push(worker)
  }
}

fn parse_selection(words: [Str], shape: [Natural]) -> Selection {
  claim if succeeds { fits(result, shape) and listing.describes(words, result) }

  fields = parse_fields(words)
  starts = numbers_of(fields, :start, shape.size)
  spacings = numbers_of(fields, :spacing, shape.size)
  sizes = numbers_of(fields, :block, shape.size)
  counts = given_numbers(fields, :count, shape.size)
  stops = given_numbers(fields, :stop, shape.size)
  if counts is none and stops is none {
    fail BadLine { message: "count is missing, and there's no stop" }
  }

  listed = List.filled_by(shape.size, axis => Blocks {
    start: starts[axis],
    spacing: spacings[axis],
    block: sizes[axis],
    count: counts.map(numbers => numbers[axis]),
    stop: stops.map(numbers => numbers[axis]),
  })

  prove every axis, blocks in listed { listing.blocks_on(words, axis) == blocks }
  selection_of(listed, shape)
}

fn selection_of(listed: [Blocks], shape: [Natural]) -> Selection {
  proved require listed.size == shape.size
  claim fails == reaches_outside(listed, shape)
  claim if succeeds {
    fits(result, shape) and every axis, blocks in listed {
      every position: Int {
        result[axis].has(position) == (blocks.selects(position) and not is_idle(listed))
      }
    }
  }

  proof outside_on_one_axis(listed, shape)

  // One empty axis leaves the worker with no cells, however far the others reach.
  if listed.any(blocks => blocks.last() is none) { return shape.map(_ => Pattern.run(0, 0)) }

  var axes = Selection()
  for axis, length in shape {
    blocks = listed[axis]
    axes.push(Pattern.of(blocks, length) else {
      last = blocks.last() else panic("an empty pattern always fits")
      fail BadLine {
        message: "the selection reaches position {last} on axis {axis}, whose length is {length}",
      }
    })
  }

  axes
}

// Reads words such as "start 0 4 count 2 2", in which each field is followed by its numbers.
fn parse_fields(words: [Str]) -> Map<Field, List<Natural>> {
  claim if succeeds { are_fields_of(result, words, words.size) }

  var fields = Map<Field, List<Natural>>(), current: Field? = none
  for at, word in words {
    invariant are_fields_of(fields, words, at)
    invariant if current is some(field) {
      fields.get(field) is some(numbers)
        and listing.place_of(words, field.name) + 1 + numbers.size == at
    }

    if Field.from_name(word) is some(field) {
      if fields.has(field) { fail BadLine { message: "{field.name} is given twice" } }
      fields[field] = []
      current = field
    } else if current is some(field) and word.get(0) is not some('a'..='z' | 'A'..='Z') {
      fields.get_or_insert(field, []).push(parse_number(word))
    } else {
      fail BadLine {
        message: "expected start, spacing, block, count or stop, but found \"{word}\"",
      }
    }
  }

  fields
}

fn numbers_of(fields: Map<Field, List<Natural>>, field: Field, axes: Size) -> List<Natural> {
  given_numbers(fields, field, axes) else fail BadLine { message: "{field.name} is missing" }
}

// Returns none if the field is left out.
fn given_numbers(fields: Map<Field, List<Natural>>, field: Field, axes: Size) -> List<Natural>? {
  numbers = try fields.get(field)
  if numbers.size != axes {
    found = numbers.size.with_noun("number", "numbers")
    fail BadLine {
      message: "{field.name} has {found}, but the array has {axes.with_noun("axis", "axes")}",
    }
  }

  numbers
}

// Single underscores may separate the digits, as in 1_000_000.
fn parse_number(word: Str) -> Natural {
  claim if succeeds { result == listing.number(word) }

  proof without_underscores(word)
  is_grouped_well = word.split('_').all(group => not group.is_empty())
  if is_grouped_well and word.replace("_", "").parse_digits(10) is some(number) { return number }
  fail BadLine {
    message: "expected a whole number from 0 to {Int.max_value()}, but found \"{word}\"",
  }
}
