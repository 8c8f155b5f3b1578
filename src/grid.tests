// Grid.of requires this, and a plan with a size of 0 is refused before it gets there.
type GridSize = Natural where it > 0

fn grid_of(sizes: [GridSize], most: Natural) -> Grid? { Grid.of(sizes, sizes.map(_ => 0), most) }

test "each place has one member, and the last axis changes fastest" {
  sizes: List<GridSize> = [each(1..4), each(1..4), each(1..4)]
  var places = List<List<Natural>>()
  for first in 0..sizes[0] {
    for second in 0..sizes[1] {
      for third in 0..sizes[2] { places.push([first, second, third]) }
    }
  }

  grid = grid_of(sizes, 27) else panic("the grid is small enough")
  expect List.filled_by(grid.members, member => grid.place(member)) == places
}

test "a grid is refused just when it has too many members" {
  expect grid_of([3, 4], 12)?.members == 12
  expect grid_of([3, 4], 11) is none
  expect grid_of([1], 0) is none
  expect grid_of([1 << 32, 1 << 32], 12) is none
  expect grid_of(List.filled(100, Int.max_value()), 12) is none
}

test "a member's start may pass 2^63, and its stop doesn't move" {
  most = Int.max_value()
  grid = Grid.of([3], [most], 3) else panic("the grid is small enough")
  blocks = Blocks { start: most, spacing: 1, block: 2, stop: 10 }
  expect grid.moved(blocks, 0, 2) == Blocks { ..blocks, start: 3 * i128(most) }
}

expect member_name("w", [3]) == "w[3]"
expect member_name("w", [0, 12345]) == "w[0,12345]"
