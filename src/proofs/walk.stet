part of walk

spec fn is_laps_of(laps: Walk, walk: Walk) -> Bool {
  walk.start >= walk.arc
    and walk.stride > 0
    and laps.circle == walk.stride
    and laps.start == (walk.circle - walk.start + walk.arc - 1) % walk.stride
    and laps.stride == walk.circle % walk.stride
    and laps.arc == walk.arc
}

// How far it is from the start to the arc's last position, in lap 0, 1, … after the first.
spec fn to_arc_end(walk: Walk, lap: Int) -> Int {
  (lap + 1) * walk.circle + walk.arc - 1 - walk.start
}

proof fn lap_position(walk: Walk, laps: Walk, lap: Int) {
  require is_laps_of(laps, walk), lap >= 0
  claim laps.lands(lap) == (to_arc_end(walk, lap) % walk.stride < walk.arc)

  times = to_arc_end(walk, 0) / walk.stride + lap * (walk.circle / walk.stride)
  prove to_arc_end(walk, lap) == laps.start + lap * laps.stride + times * walk.stride
  adds_multiple(laps.start + lap * laps.stride, walk.stride, times)
}

proof fn landing_has_lap(walk: Walk, laps: Walk, steps: Int, found: Int?) {
  require is_laps_of(laps, walk), walk.lands(steps), steps <= Int.max_value()
  require every lap: Int {
    if laps.lands(lap) { found is some(first) and first <= lap }
  }

  claim found is some(first) and (first + 1) * walk.circle <= walk.start + steps * walk.stride

  reached = walk.start + steps * walk.stride
  lap = reached / walk.circle - 1
  short_by = walk.arc - 1 - reached % walk.circle
  scales(walk.stride, walk.circle, steps)
  prove 0 <= lap <= steps
  prove to_arc_end(walk, lap) == short_by + steps * walk.stride
  adds_multiple(short_by, walk.stride, steps)
  lap_position(walk, laps, lap)
  prove laps.lands(lap)
  if found is some(first) { scales(first + 1, lap + 1, walk.circle) }
}

proof fn lap_has_landing(walk: Walk, laps: Walk, lap: Int, steps: Int) {
  require is_laps_of(laps, walk), laps.lands(lap), lap < laps.circle
  require steps == ((lap + 1) * walk.circle - walk.start + walk.stride - 1) / walk.stride
  claim walk.lands(steps) and steps < walk.circle
  claim walk.start + (steps - 1) * walk.stride < (lap + 1) * walk.circle

  lap_position(walk, laps, lap)
  past_zero = walk.start + steps * walk.stride - (lap + 1) * walk.circle
  prove 0 <= past_zero < walk.stride
  last = to_arc_end(walk, lap) / walk.stride
  if last < steps { scales(last, steps - 1, walk.stride) }
  scales(steps, last, walk.stride)
  prove past_zero < walk.arc
  divides_as(walk.start + steps * walk.stride, walk.circle, lap + 1, past_zero)
  scales(lap + 1, walk.stride, walk.circle)
  if steps >= walk.circle { scales(walk.circle, steps, walk.stride) }
}
