part of walk

spec fn is_laps_of(laps: Walk, walk: Walk) -> Bool {
  walk.start >= walk.arc
    and walk.stride > 0
    and laps.circle == walk.stride
    and laps.start == (walk.circle - walk.start + walk.arc - 1) % walk.stride
    and laps.stride == walk.circle % walk.stride
    and laps.arc == walk.arc
}

// How far it is from the start to the arc's last position, in lap 0, 1, … after the first.
spec fn to_arc_end(walk: Walk, lap: Int) -> Int {
  (lap + 1) * walk.circle + walk.arc - 1 - walk.start
}

proof fn lap_position(walk: Walk, laps: Walk, lap: Int) {
  require is_laps_of(laps, walk), lap >= 0
  claim laps.lands(lap) == (to_arc_end(walk, lap) % walk.stride < walk.arc)

  times = to_arc_end(walk, 0) / walk.stride + lap * (walk.circle / walk.stride)
  adds_multiple(laps.start + lap * laps.stride, walk.stride, times)
}

proof fn landing_has_lap(walk: Walk, laps: Walk, steps: Int, found: Int?) {
  require is_laps_of(laps, walk), walk.lands(steps), steps <= Int.max_value()
  require every lap: Int {
    if laps.lands(lap) { found is some(first) and first <= lap }
  }

  claim found is some(first) and (first + 1) * walk.circle <= walk.start + steps * walk.stride

  reached = walk.start + steps * walk.stride
  lap = reached / walk.circle - 1
  scales(walk.stride, walk.circle, steps)
  prove 0 <= lap <= steps
  lap_position(walk, laps, lap)
}

proof fn lap_has_landing(walk: Walk, laps: Walk, lap: Int, steps: Int) {
  require is_laps_of(laps, walk), laps.lands(lap), lap < laps.circle
  require steps == ((lap + 1) * walk.circle - walk.start + walk.stride - 1) / walk.stride
  claim walk.lands(steps) and steps < walk.circle
  claim walk.start + (steps - 1) * walk.stride < (lap + 1) * walk.circle

  lap_position(walk, laps, lap)
  past_zero = walk.start + steps * walk.stride - (lap + 1) * walk.circle
  prove 0 <= past_zero < walk.stride
}
