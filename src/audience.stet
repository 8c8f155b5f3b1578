// Narrows down the readers that a writer's collisions could warn, so that a mass collision isn't
// tried on all the others. The top of warnings.stet has the whole scheme.
import ./pattern { Pattern }
import ./plan { Worker, have_axes }
import ./selection { meet }

// The plan's readers from position `low` up to `high`, which is left out.
pub data Span { low: Size, high: Size }

pub fn Span.empty() -> Span { Span { low: 0, high: 0 } }

pub fn Span.is_empty(self) -> Bool { @low >= @high }

pub fn Span.has(self, reader: Size) -> Bool { @low <= reader < @high }

pub fn Span.intersection(self, other: Span) -> Span {
  Span { low: max(@low, other.low), high: min(@high, other.high) }
}

// Returns a span that has both, and any readers between them.
pub fn Span.joined(self, other: Span) -> Span {
  if @is_empty() { return other }
  Span { low: min(@low, other.low), high: max(@high, other.high) }
}

// What's known of the readers that one writer supplies.
pub type Audience {
  // Any reader outside this span that the writer supplies has been warned already.
  pub readonly span: Span,
  // How many more comparisons with readers may be wasted before the span is narrowed.
  misses_left: Size,
}

pub spec fn Audience.is_of(self, writer: [Pattern], readers: [Worker], contested: [Bool]) -> Bool {
  @span.low <= @span.high <= readers.size
    and contested.size == readers.size
    and every at, reader in readers {
      if meet(reader.selection, writer) { contested[at] or @span.has(at) }
    }
}

pub fn Audience.new(readers: Size) -> Audience {
  Audience { span: Span { low: 0, high: readers }, misses_left: readers }
}

// The writer was compared with a reader that it doesn't supply.
pub fn Audience.note_miss(edit self) {
  if @misses_left > 0 { @misses_left -= 1 }
}

// Narrowing can take a comparison with each reader in the span, so it's only due once as many have
// been wasted. A plan whose readers are quickly settled never pays for it.
pub fn Audience.narrow_if_due(edit self, writer: [Pattern], readers: [Worker], contested: [Bool]) {
  proved require @is_of(writer, readers, contested), have_axes(readers, writer.size)
  claim @is_of(writer, readers, contested)

  if @misses_left > 0 { return }
  var low = @span.low, high = @span.high
  while low < high and not may_warn(writer, readers[low], contested[low]) { low += 1 }
  while low < high and not may_warn(writer, readers[high - 1], contested[high - 1]) { high -= 1 }

  @span = Span { low, high }
  @misses_left = high - low
}

fn may_warn(writer: [Pattern], reader: Worker, is_contested: Bool) -> Bool {
  require reader.selection.size == writer.size

  not is_contested and selection.intersect(reader.selection, writer)
}
