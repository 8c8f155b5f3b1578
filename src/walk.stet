// Finds when a walk around a circle first lands on an arc, without taking its steps.
part proofs/walk

import ./remainders { adds_multiple, digits, divides_as, scales }

// The circle has `circle` positions. The walk begins at `start`, and its target is the positions
// below `arc`.
pub data Walk { circle: Int, start: Int, stride: Int, arc: Int }
  where 0 <= start < circle and 0 <= stride < circle and arc >= 1

pub spec fn Walk.lands(self, steps: Int) -> Bool {
  steps >= 0 and (@start + steps * @stride) % @circle < @arc
}

// Returns the fewest steps after which the walk is on the arc, or none if it never is. The circle
// shrinks as in Euclid's algorithm, so the recursion is under 100 calls deep.
pub fn Walk.first_landing(self) -> Int? {
  decreases @circle
  claim if result is some(first) { @lands(first) and first < @circle }
  claim every steps: Int {
    if @lands(steps) { result is some(first) and first <= steps }
  }

  claim if succeeds { Walk.laps.calls.size <= digits(@circle) + digits(@stride) }

  if @start < @arc { return 0 }
  if @stride == 0 { return none }

  laps = @laps()
  proof remainders.remainder_is_shorter(@circle, @stride)
  found = laps.first_landing()
  prove every steps: Int {
    if @lands(steps) {
      found is some(lap) and (lap + 1) * @circle <= @start + steps * @stride
    }
  } by {
    landing_has_lap(self, laps, steps, found)
  }

  lap = try found
  distance = (i128(lap) + 1) * @circle - @start
  first = (distance + @stride - 1) / @stride
  proof lap_has_landing(self, laps, lap, first)

  Int(first)
}

// Returns a walk that takes one step for each lap of this one after the first, and lands when that
// lap does. Its position is how far before the arc's last position this walk steps in that lap.
fn Walk.laps(self) -> Walk {
  require @start >= @arc, @stride > 0
  claim is_laps_of(result, self)

  start = (@circle - @start + @arc - 1) % @stride
  Walk { circle: @stride, start, stride: @circle % @stride, arc: @arc }
}
