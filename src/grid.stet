// The members of a grid, which is a line that stands for a worker at each of its places.
part proofs/grid

import ./pattern { Blocks, Natural }
import ./selection { array_size }

// `sizes` and `steps` have a number for each axis.
pub type Grid {
  pub readonly sizes: List<Natural>,
  pub readonly steps: List<Natural>,
  pub readonly members: Natural,
}
  claim @steps.size == @sizes.size and @members == array_size(@sizes)
  claim every size in @sizes { size > 0 }

// Returns none if there would be more than `most` members.
pub fn Grid.of(sizes: [Natural], steps: [Natural], most: Natural) -> Grid? {
  proved require steps.size == sizes.size, every size in sizes { size > 0 }
  claim (result is none) == (array_size(sizes) > most)
  claim if result is some(grid) { grid.sizes == sizes and grid.steps == steps }

  var members = 1
  for axis in reverse 0..sizes.size {
    invariant members == array_size(sizes[axis..])

    proof only_grows(sizes, axis)
    members = try members.checked_mul(sizes[axis])
  }

  if members > most { return none }
  Grid { sizes, steps, members }
}

pub spec fn Grid.is_place_of(self, place: [Natural], member: Natural) -> Bool {
  place.size == @sizes.size and every axis, size in @sizes {
    array_size(@sizes[axis + 1..]) > 0
      and place[axis] == member / array_size(@sizes[axis + 1..]) % size
  }
}

// Returns a member's number on each axis. The last axis changes fastest.
pub fn Grid.place(self, member: Natural) -> List<Natural> {
  proved require member < @members
  claim @is_place_of(result, member)

  var place = List<Natural>(), stride = @members
  for axis, size in @sizes {
    invariant stride == array_size(@sizes[axis..]) and stride > 0

    stride /= size
    place.push(member / stride % size)
  }

  place
}

// Turns the line's own blocks on an axis into those of the members with this number on it.
pub fn Grid.moved(self, blocks: Blocks, axis: Size, number: Natural) -> Blocks {
  proved require axis < @steps.size, blocks.start <= Int.max_value()

  Blocks { ..blocks, start: blocks.start + i128(number) * @steps[axis] }
}

pub fn member_name(name: Str, place: [Natural]) -> Text {
  "{name}[{place.map(number => "{number}").join(",")}]"
}
