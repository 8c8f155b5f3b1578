// Reads a plan, which gives the array's shape and each worker's selection.
part proofs/plan, proofs/members

import ./grid { Grid, member_name }
import ./meaning
import ./pattern { Blocks, Natural, Pattern }
import ./selection { Selection, array_size, fits, is_inside }

pub data Worker { name: Text, selection: Selection }

// `shape` has the length of each axis.
pub type Plan {
  pub readonly shape: List<Natural>,
  pub readonly writers: List<Worker> = [],
  pub readonly readers: List<Worker> = [],
}
  claim all_fit(@writers, @shape) and all_fit(@readers, @shape)

pub spec fn all_fit(workers: [Worker], shape: [Natural]) -> Bool {
  every worker in workers { fits(worker.selection, shape) }
}

pub spec fn have_axes(workers: [Worker], axes: Int) -> Bool {
  every worker in workers { worker.selection.size == axes }
}

pub data BadPlan { line_number: Int?, message: Text }

type BadLine { message: Text }
type Role = writer | reader
type Field = start | spacing | block | count | stop | grid | step
type Fields = Map<Field, List<Natural>>

const max_members = 1_000_000
const byte_order_mark = "\u{feff}"

pub fn parse(input: [u8]) -> Plan {
  claim if succeeds { meaning.spells(meaning.lines_of(input), result) }
  claim terminates

  var parser = Parser {}
  spec lines = meaning.lines_of(input)
  for index, line in (input.strip_prefix(byte_order_mark) else input).split('\n').list() {
    // So far, the plan has just what the earlier lines say.
    invariant has_read(parser.plan, lines[..index])

    spec before = parser.plan
    parser.read_line(line) catch e { fail BadPlan { line_number: index + 1, message: e.message } }
    proof one_more_line(before, parser.plan, lines[..index], lines[index])
  }

  take parser.plan else fail BadPlan { line_number: none, message: "the plan has no array line" }
}

type Parser { plan: Plan? = none, roster: Roster = Roster {} }

fn Parser.read_line(edit self, line: [u8]) {
  claim if succeeds { adds_line(old @plan, @plan, meaning.words_of(line)) }

  (content, comment) = line.cut('#')
  if comment is some(text) { check_comment(text) }

  words = (content.utf8() else fail BadLine { message: "the line isn't UTF-8" }).words().list()
  keyword = words.first() else return
  if keyword == "array" { return @read_array(words[1..]) }

  role = Role.from_name(keyword)
    else fail BadLine { message: "expected array, writer or reader, but found \"{keyword}\"" }
  @read_workers(role, words[1..])
}

// An editor or a terminal may start a new line at each of these, though a plan doesn't.
table line_break_name(c: Char) -> Str? {
  '\u{b}'    => "vertical tab"
  '\u{c}'    => "form feed"
  '\r'       => "carriage return"
  '\u{85}'   => "next-line character"
  '\u{2028}' => "line separator"
  '\u{2029}' => "paragraph separator"
  else       => none
}

// What follows a line break could look like a worker, which we'd skip as part of the comment.
fn check_comment(comment: [u8]) {
  var last_break: Str? = none
  for c in comment.utf8_lossy().chars {
    if last_break is some(name) and not c.is_space() {
      fail BadLine { message: "the comment goes on after a {name}" }
    }

    last_break = line_break_name(c) else last_break
  }
}

fn Parser.read_array(edit self, lengths: [Str]) {
  if @plan is not none { fail BadLine { message: "there's already an array line" } }
  if lengths.is_empty() {
    fail BadLine { message: "the array needs a length for each axis" }
  }

  @plan = Plan { shape: lengths.map(word => parse_number(word)) }
}

fn Parser.read_workers(edit self, role: Role, words: [Str]) {
  edit plan = @plan else fail BadLine { message: "the array line has to come before the workers" }
  name = words.first() else fail BadLine { message: "the {role.name} needs a name" }
  if name.chars.any(c => c.is_unsafe_to_print()) {
    fail BadLine { message: "the name has a control character" }
  }

  workers = @roster.enroll(role, name, words[1..], plan.shape)
  match role {
    :writer => plan.writers.append(workers)
    :reader => plan.readers.append(workers)
  }
}

// The names that are taken, and how many more members the plan's grids may have.
type Roster { names: Set<(Role, Text)> = Set(), members_left: Natural = max_members }

// Returns the workers that a line stands for. `words` are those after its name.
fn Roster.enroll(edit self, role: Role, name: Str, words: [Str], shape: [Natural]) -> List<Worker> {
  claim if succeeds {
    all_fit(result, shape) and meaning.stands_for(name, words, shape.size, result)
  }

  // Looking for the word before the fields are read decides which mistake is reported first. A lone
  // worker's name comes before its fields. A grid leaves its bare name free, so its fields come
  // first.
  if words.has("grid") { return @enroll_grid(role, name, words, shape) }

  @reserve(role, name)
  [lone_worker(name, words, shape)]
}

// Returns a grid's members. Each one's name is checked before its selection.
fn Roster.enroll_grid(
  edit self,
  role: Role,
  name: Str,
  words: [Str],
  shape: [Natural],
) -> List<Worker> {
  claim if succeeds {
    all_fit(result, shape) and meaning.stands_for(name, words, shape.size, result)
  }

  fields = parse_fields(words)
  axis_blocks = blocks_of(fields, shape.size)
  sizes = numbers_of(fields, :grid, shape.size)
  steps = numbers_of(fields, :step, shape.size)
  grid = @admit_grid(sizes, steps)
  proof fields_match_words(fields, words, axis_blocks, grid)
  proof members_by_axes(words, grid, 0)

  var workers = List<Worker>()
  for member in 0..grid.members {
    invariant workers.size == member and all_fit(workers, shape)
    invariant meaning.are_members(name, words, shape.size, workers)

    place = grid.place(member)
    own_name = member_name(name, place)
    @reserve(role, own_name)
    moved = List.filled_by(shape.size, axis => grid.moved(axis_blocks[axis], axis, place[axis]))
    worker = Worker { name: own_name, selection: selection_of(moved, shape, own_name) }
    proof place_matches_words(words, grid, member, place)
    proof moved_matches_words(words, axis_blocks, grid, place, moved)
    proof described(words, place, moved, worker.selection)
    workers.push(worker)
  }

  workers
}

// Counts a grid against the limit on members, before any of them is made.
fn Roster.admit_grid(edit self, sizes: [Natural], steps: [Natural]) -> Grid {
  proved require steps.size == sizes.size
  claim if succeeds { result.sizes == sizes and result.steps == steps }
  claim if succeeds { result.members <= old @members_left }

  if sizes.has(0) {
    fail BadLine { message: "each of grid's numbers has to be at least 1" }
  }

  grid = Grid.of(sizes, steps, @members_left) else fail BadLine {
    message: "a plan's grids may have at most {max_members.with_commas()} members in all",
  }

  @members_left -= grid.members
  grid
}

fn Roster.reserve(edit self, role: Role, name: Str) {
  if not @names.add((role, copy name)) {
    fail BadLine { message: "there's already a {role.name} named \"{name}\"" }
  }
}

// Returns the one worker that a line with no grid stands for.
fn lone_worker(name: Str, words: [Str], shape: [Natural]) -> Worker {
  proved require not words.has("grid")
  claim if succeeds {
    fits(result.selection, shape) and meaning.stands_for(name, words, shape.size, [result])
  }

  fields = parse_fields(words)
  axis_blocks = blocks_of(fields, shape.size)
  if fields.has(:step) { fail missing(:grid) }

  worker = Worker { name, selection: selection_of(axis_blocks, shape, none) }
  proof fields_match_words(fields, words, axis_blocks, none)
  proof lone_worker_matches_words(name, words, axis_blocks, worker)
  worker
}

fn blocks_of(fields: Fields, axes: Size) -> List<Blocks> {
  claim if succeeds { result.size == axes and gives_blocks(fields, result) }

  starts = numbers_of(fields, :start, axes)
  spacings = numbers_of(fields, :spacing, axes)
  sizes = numbers_of(fields, :block, axes)
  counts = given_numbers(fields, :count, axes)
  stops = given_numbers(fields, :stop, axes)
  if counts is none and stops is none {
    fail BadLine { message: "count is missing, and there's no stop" }
  }

  List.filled_by(axes, axis => Blocks {
    start: starts[axis],
    spacing: spacings[axis],
    block: sizes[axis],
    count: counts.map(numbers => numbers[axis]),
    stop: stops.map(numbers => numbers[axis]),
  })
}

// `member` names the worker in a refusal, if its line's number isn't enough.
fn selection_of(axis_blocks: [Blocks], shape: [Natural], member: Str?) -> Selection {
  proved require axis_blocks.size == shape.size
  claim fails == reaches_outside(axis_blocks, shape)
  claim if succeeds { fits(result, shape) and follows(result, axis_blocks) }

  proof outside_on_one_axis(axis_blocks, shape)

  // One empty axis leaves the worker with no cells, however far the others reach.
  if axis_blocks.any(blocks => blocks.last() is none) { return shape.map(_ => Pattern.run(0, 0)) }

  var axes = Selection()
  for axis, length in shape {
    blocks = axis_blocks[axis]
    axes.push(Pattern.of(blocks, length) else {
      last = blocks.last() else panic("an empty pattern always fits")
      subject = if member is some(name) { "the selection of {name}" } else { "the selection" }
      fail BadLine {
        message: "{subject} reaches position {last} on axis {axis}, whose length is {length}",
      }
    })
  }

  axes
}

// Reads words such as "start 0 4 count 2 2", in which each field is followed by its numbers.
fn parse_fields(words: [Str]) -> Fields {
  claim if succeeds { are_fields_of(result, words, words.size) }
  claim if succeeds { all_words_used(result) == words.size }

  var fields = Fields(), current: Field? = none
  for at, word in words {
    invariant are_fields_of(fields, words, at)
    invariant all_words_used(fields) == at
    invariant if current is some(field) {
      fields.get(field) is some(numbers)
        and meaning.place_of(words, field.name) + 1 + numbers.size == at
    }

    spec before = fields
    if Field.from_name(word) is some(field) {
      if fields.has(field) { fail BadLine { message: "{field.name} is given twice" } }
      fields[field] = []
      current = field
      proof one_more_word(before, fields, field)
    } else if current is some(field) and word.get(0) is not some('a'..='z' | 'A'..='Z') {
      fields.get_or_insert(field, []).push(parse_number(word))
      proof one_more_word(before, fields, field)
    } else {
      fail BadLine {
        message: "expected start, spacing, block, count, stop, grid or step, but found \"{word}\"",
      }
    }
  }

  fields
}

fn numbers_of(fields: Fields, field: Field, axes: Size) -> List<Natural> {
  given_numbers(fields, field, axes) else fail missing(field)
}

fn missing(field: Field) -> BadLine { BadLine { message: "{field.name} is missing" } }

// Returns none if the field is left out.
fn given_numbers(fields: Fields, field: Field, axes: Size) -> List<Natural>? {
  numbers = try fields.get(field)
  if numbers.size != axes {
    found = numbers.size.with_noun("number", "numbers")
    fail BadLine {
      message: "{field.name} has {found}, but the array has {axes.with_noun("axis", "axes")}",
    }
  }

  numbers
}

// Single underscores may separate the digits, as in 1_000_000.
fn parse_number(word: Str) -> Natural {
  claim if succeeds { result == meaning.number(word) }

  proof without_underscores(word)
  is_grouped_well = word.split('_').all(group => not group.is_empty())
  if is_grouped_well and word.replace("_", "").parse_digits(10) is some(number) { return number }
  fail BadLine {
    message: "expected a whole number from 0 to {Int.max_value()}, but found \"{word}\"",
  }
}
