// The members of a grid, which is a line that stands for a worker at each of its places.
part proofs/grid

import ./pattern { Blocks, Natural }
import ./selection { array_size, is_inside }

// `sizes` and `steps` have a number for each axis.
pub type Grid {
  pub readonly sizes: List<Natural>,
  pub readonly steps: List<Natural>,
  pub readonly members: Natural,
}
  claim @steps.size == @sizes.size and @members == array_size(@sizes)
  claim every size in @sizes { size > 0 }

// Returns none if there would be more than `most` members.
pub fn Grid.of(sizes: [Natural], steps: [Natural], most: Natural) -> Grid? {
  proved require steps.size == sizes.size, every size in sizes { size > 0 }
  claim (result is none) == (array_size(sizes) > most)
  claim if result is some(grid) { grid.sizes == sizes and grid.steps == steps }

  var members = 1
  for axis in reverse 0..sizes.size {
    invariant members == array_size(sizes[axis..])

    proof only_grows(sizes, axis)
    members = try members.checked_mul(sizes[axis])
  }

  if members > most { return none }
  Grid { sizes, steps, members }
}

pub spec fn Grid.is_place_of(self, place: [Natural], member: Natural) -> Bool {
  place.size == @sizes.size and every axis, size in @sizes {
    array_size(@sizes[axis + 1..]) > 0
      and place[axis] == member / array_size(@sizes[axis + 1..]) % size
  }
}

// How many members come before the first whose place begins with these numbers.
spec fn members_before(sizes: [Natural], place: [Natural]) -> Int {
  number = place.last() else return 0
  if place.size > sizes.size { return 0 }
  members_before(sizes, place[..place.size - 1]) + number * array_size(sizes[place.size..])
}

// Returns a member's number on each axis. The last axis changes fastest.
pub fn Grid.place(self, member: Natural) -> List<Natural> {
  proved require member < @members
  claim @is_place_of(result, member)

  // No member is outside the grid, and its place tells which it is, so no two have the same one.
  claim is_inside(@sizes, result) and members_before(@sizes, result) == member

  var place = List<Natural>(), stride = @members
  for axis, size in @sizes {
    invariant stride == array_size(@sizes[axis..]) and stride > 0
    invariant place.size == axis and members_before(@sizes, place) == member - member % stride
    invariant every earlier, number in place {
      array_size(@sizes[earlier + 1..]) > 0
        and number == member / array_size(@sizes[earlier + 1..]) % @sizes[earlier]
    }

    stride /= size
    proof next_digit(member, stride, size)
    place.push(member / stride % size)
  }

  place
}

// Turns the line's own blocks on an axis into those of the members with this number on it.
pub fn Grid.moved(self, blocks: Blocks, axis: Size, number: Natural) -> Blocks {
  proved require axis < @steps.size, blocks.start <= Int.max_value()

  Blocks { ..blocks, start: blocks.start + i128(number) * @steps[axis] }
}

pub fn member_name(name: Str, place: [Natural]) -> Text {
  "{name}[{place.map(number => "{number}").join(",")}]"
}
