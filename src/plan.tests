import ./pattern { strided }

const sample = """
  # Two axes.
  array 1_000 8

  writer left   start 1 0  spacing 10 4  block 2 3  count 100 2  # a comment
  reader left   count 1 5  block 7 1  spacing 0 1  start 9 3
  """

test "a plan has a shape, writers and readers" {
  expect parse(sample) == Plan {
    shape: [1000, 8],
    writers: [Worker { name: "left", selection: [strided(1, 10, 2, 100), strided(0, 4, 3, 2)] }],
    readers: [Worker { name: "left", selection: [Pattern.run(9, 16), Pattern.run(3, 8)] }],
  }
}

test "a plan from Windows reads the same" {
  expect parse("\u{feff}" + sample.replace("\n", "\r\n").replace("  ", "\t")) == parse(sample)
}

// Returns the complaint about a plan, after the number of its line.
fn complaint(input: [u8]) -> Text {
  _ = parse(input) catch e { return "{e.line_number else 0}: {e.message}" }
  "accepted"
}

test "a mistake in the array is named" {
  not_a_number = "1: expected a whole number from 0 to 9223372036854775807, but found"
  expect complaint("# nothing\n") == "0: the plan has no array line"
  expect complaint("array") == "1: the array needs a length for each axis"
  expect complaint("array 1\n\narray 1") == "3: there's already an array line"
  expect complaint("shape 1") == `1: expected array, writer or reader, but found "shape"`
  expect complaint("writer a") == "1: the array line has to come before the workers"
  expect complaint([0xff]) == "1: the line isn't UTF-8"
  expect complaint("array 9223372036854775807 0") == "accepted"

  number = each("9223372036854775808", "-1", "+1", "1,000", "1e9", "1.0", "_1", "1_", "1__0")
  expect complaint("array {number}") == "{not_a_number} \"{number}\""
}

fn complaint_about(worker: Str) -> Text {
  complaint("array 10\nwriter a start 0 spacing 1 block 1 count 1\n{worker}")
}

test "a mistake in a worker is named" {
  expect complaint_about("reader") == "3: the reader needs a name"
  expect complaint_about("writer a") == `3: there's already a writer named "a"`
  expect complaint_about("reader a start 0 spacing 1 block 1 count 1\nreader a")
    == `4: there's already a reader named "a"`
  expect complaint_about("reader b start 10 spacing 1 block 1 count 1")
    == "3: the selection reaches position 10 on axis 0, whose length is 10"
  expect complaint_about("writer \u{1b}[2J") == "3: the name has a control character"
  expect complaint_about("writer b 0")
    == `3: expected start, spacing, block, count, stop, grid or step, but found "0"`
  expect complaint_about("writer b start 0 stride 2")
    == `3: expected start, spacing, block, count, stop, grid or step, but found "stride"`
  expect complaint_about("writer b start 0 start 0") == "3: start is given twice"
  expect complaint_about("writer b start 0 spacing 1 count 1") == "3: block is missing"
  expect complaint_about("writer b start 0 0") == "3: start has 2 numbers, but the array has 1 axis"
  expect complaint_about("writer b start 1 spacing 4 block 2 count 3")
    == "3: the selection reaches position 10 on axis 0, whose length is 10"
}

test "a comment can't hide a writer that an editor shows on the next line" {
  hidden = "writer b start 0 spacing 1 block 1 count 1"
  expect complaint_about("# the last\r{hidden}") == "3: the comment goes on after a carriage return"
  expect complaint_about("# the last\r\r\n{hidden}") == "accepted"
}

test "a comment can't hide a writer after a Unicode line separator" {
  hidden = "writer b start 0 spacing 1 block 1 count 1"
  expect complaint_about("# the last\u{2028}{hidden}")
    == "3: the comment goes on after a line separator"
}

// Unicode's mandatory line breaks, which are the classes BK, CR, LF and NL of UAX #14.
const line_ends: List<Int> = [0x0a, 0x0b, 0x0c, 0x0d, 0x85, 0x2028, 0x2029]

test "a comment is refused just when it goes on after something that ends a line" {
  var refused = List<Int>()
  for code in 0..0x10000 {
    c = Char.of(u32(code)) else continue
    if complaint("array 1 # x{c}y") != "accepted" { refused.push(code) }
    expect complaint("array 1 # x{c} \r\n") == "accepted"
  }

  expect refused == line_ends
}

test "a comment needn't be UTF-8" {
  expect complaint(concat(["array 1 # x", [u8(each(0x80..=0xff))], "y"])) == "accepted"
}

test "each axis has to fit, unless the worker selects nothing" {
  idle = "array 5 5\nwriter a spacing 1 1"
  expect complaint("{idle} start 9 0 block 1 1 count 0 1") == "accepted"
  expect complaint("{idle} start 9 0 block 0 1 count 1 1") == "accepted"
  expect complaint("{idle} start 0 9 block 1 1 count 0 1") == "accepted"
  expect complaint("array 10 10\nwriter busy start 0 50 spacing 1 1 block 1 1 count 1 1")
    == "2: the selection reaches position 50 on axis 1, whose length is 10"
}

test "an idle worker's line still has to be well formed" {
  idle = "array 10 10\nwriter idle spacing 1 1 block 1 1 count 0 1"
  expect complaint("{idle} start 0") == "2: start has 1 number, but the array has 2 axes"
  expect complaint("{idle} start 0 9223372036854775808")
    == `2: expected a whole number from 0 to 9223372036854775807, but found "9223372036854775808"`
  expect complaint("{idle} start 0 50\nwriter idle start 0 0 spacing 1 1 block 10 10 count 1 1")
    == `3: there's already a writer named "idle"`
}

test "a worker needs a count or a stop, with a number for each axis" {
  worker = "writer b start 0 spacing 1 block 1"
  expect complaint_about(worker) == "3: count is missing, and there's no stop"
  expect complaint_about("{worker} stop") == "3: stop has 0 numbers, but the array has 1 axis"
  expect complaint_about("{worker} stop 5 count")
    == "3: count has 0 numbers, but the array has 1 axis"
  expect complaint_about("{worker} stop 5 stop 5") == "3: stop is given twice"
}

test "with a stop, only the cells that are really selected have to fit" {
  outside = "3: the selection reaches position"
  expect complaint_about("writer b start 0 spacing 4 block 2 stop 12") == "accepted"
  expect complaint_about("writer b start 0 spacing 0 block 10 stop 99") == "accepted"
  expect complaint_about("writer b start 0 spacing 4 block 2 stop 99 count 3") == "accepted"
  expect complaint_about("writer b start 0 spacing 4 block 2 stop 13")
    == "{outside} 12 on axis 0, whose length is 10"
  expect complaint_about("writer b start 0 spacing 4 block 2 stop 16")
    == "{outside} 13 on axis 0, whose length is 10"
  expect complaint("array 5 5\nwriter a start 9 3 spacing 1 1 block 1 1 stop 99 3") == "accepted"
}

const one_cell = "start 0 spacing 1 block 1 count 1"

test "a grid's members take its place among the workers" {
  parsed = parse("""
    array 9 9
    writer w start 0 0 spacing 1 1 block 1 1 count 1 1
    writer w grid 2 2 step 3 0 start 1 2 spacing 1 1 block 3 1 stop 6 3
    writer z grid 1 1 step 5 5 start 0 0 spacing 1 1 block 1 1 count 1 1
    """)

  expect parsed.writers.map(writer => writer.name).join(" ")
    == "w w[0,0] w[0,1] w[1,0] w[1,1] z[0,0]"
  expect parsed.writers[3].selection == [Pattern.run(4, 6), Pattern.run(2, 3)]
}

test "a mistake in a grid is named" {
  worker = "writer w {one_cell}"
  expect complaint_about("{worker} grid 2") == "3: step is missing"
  expect complaint_about("{worker} step 2") == "3: grid is missing"
  expect complaint_about("{worker} grid 2 grid 2") == "3: grid is given twice"
  expect complaint_about("{worker} grid 2 step 1 1")
    == "3: step has 2 numbers, but the array has 1 axis"
  expect complaint_about("{worker} grid 0 step 1")
    == "3: each of grid's numbers has to be at least 1"
  expect complaint_about("{worker} grid 9 step 3")
    == "3: the selection of w[4] reaches position 12 on axis 0, whose length is 10"
}

test "a member needs a name of its own, and its grid doesn't" {
  pair = "grid 2 step 0 {one_cell}"
  expect complaint_about("writer a {pair}") == "accepted"
  expect complaint_about("writer w {pair}\nwriter w {one_cell}\nreader w {pair}") == "accepted"
  expect complaint_about("writer w {pair}\nwriter w[2] {one_cell}") == "accepted"
  expect complaint_about("writer grid {one_cell}\nwriter grid {one_cell}")
    == `4: there's already a writer named "grid"`
  expect complaint_about("writer w {pair}\nwriter w[1] {one_cell}")
    == `4: there's already a writer named "w[1]"`
  expect complaint_about("reader w {pair}\nreader w {pair}")
    == `4: there's already a reader named "w[0]"`
}

test "a member's start may work out above 2^63 - 1" {
  most = Int.max_value()
  far = "array 5 5\nwriter w grid 3 1 step {most} 0 start 4 0 spacing 1 1 block 1 1"
  expect complaint("{far} stop 5 5") == "accepted"
  expect complaint("{far} count 1 0") == "accepted"
  expect complaint("{far} count 1 1")
    == "2: the selection of w[1,0] reaches position 9223372036854775811 on axis 0, whose length is 5"
}

test "the line that passes the limit is refused before any of its members" {
  too_many = "a plan's grids may have at most 1,000,000 members in all"
  size = each(1_000_001, Int.max_value())
  expect complaint_about("reader r grid {size} step 99 {one_cell}") == "3: {too_many}"
  expect complaint_about(
    "writer w grid 2 step 0 {one_cell}\nreader r grid 999_999 step 99 {one_cell}"
  ) == "4: {too_many}"

  // This one is just within the limit, so it's refused for its second member.
  expect complaint_about(
    "writer w grid 2 step 0 {one_cell}\nreader r grid 999_998 step 99 {one_cell}"
  ) == "4: the selection of r[1] reaches position 99 on axis 0, whose length is 10"
}

test "a damaged plan is read or refused, and never panics" (position: u16, new_byte: u8?) {
  var input = copy sample.bytes
  index = Int(position) % input.size
  if new_byte is some(byte) { input[index] = byte } else { input.truncate(index) }
  _ = complaint(input)
}
