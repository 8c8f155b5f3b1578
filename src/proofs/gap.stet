part of gap

// What the target shares with a writer, on the axes from `axis` on.
spec fn shared_from(target: [Pattern], axes: [Pattern], axis: Int) -> Int {
  if 0 <= axis <= min(target.size, axes.size) { shared(target[axis..], axes[axis..]) } else { 0 }
}

spec fn total_from(target: [Pattern], candidates: [Selection], axis: Int) -> Int {
  candidates.sum(axes => shared_from(target, axes, axis))
}

spec fn supplied_below(along: Pattern, layers: [Layer], limit: Int) -> Int {
  layers.sum(layer => layer.weight.value() * along.shared_below(layer.pattern, limit))
}

spec fn supplied_at(layers: [Layer], position: Int) -> Int {
  layers.sum(layer => if layer.pattern.has(position) { layer.weight.value() } else { 0 })
}

spec fn shortfall_below(along: Pattern, cross_section: Nat, layers: [Layer], limit: Int) -> Int {
  cross_section.value() * along.shared_below(along, limit) - supplied_below(along, layers, limit)
}

spec fn is_short(along: Pattern, cross_section: Nat, layers: [Layer], from: Int, to: Int) -> Bool {
  shortfall_below(along, cross_section, layers, from)
    < shortfall_below(along, cross_section, layers, to)
}

spec fn are_layers(layers: [Layer], target: [Pattern], candidates: [Selection], axis: Int) -> Bool {
  layers.size == candidates.size and 0 <= axis < target.size and every at, axes in candidates {
    axes.size == target.size
      and layers[at].pattern == axes[axis]
      and layers[at].weight.value() == shared_from(target, axes, axis + 1)
  }
}

proof fn size_by_axes(axes: [Pattern]) {
  require axes.size > 0
  claim cells(axes).size == cells(axes[1..]).size * axes[0].shared_below(axes[0], axes[0].end)

  selection.cells_are_selected(axes)
  selection.shared_by_axes(axes, axes)
  prove shared(axes, axes) == cells(axes).size
  prove shared(axes[1..], axes[1..]) == cells(axes[1..]).size
}

proof fn layers_add_up(target: [Pattern], candidates: [Selection], axis: Int, layers: [Layer]) {
  require are_layers(layers, target, candidates, axis)
  claim supplied_below(target[axis], layers, target[axis].end)
    == total_from(target, candidates, axis)

  if candidates.last() is some(axes) {
    layers_add_up(target, candidates[..candidates.size - 1], axis, layers[..layers.size - 1])
    selection.shared_by_axes(target[axis..], axes[axis..])
    pattern.all_are_below_end(target[axis], axes[axis])
  }
}

proof fn narrowed(
  target: [Pattern],
  candidates: [Selection],
  axis: Int,
  layers: [Layer],
  position: Int,
) {
  require are_layers(layers, target, candidates, axis)
  claim supplied_at(layers, position) == total_from(
    target,
    candidates.filter(axes => axis < axes.size and axes[axis].has(position)),
    axis + 1,
  )

  if candidates.size > 0 {
    narrowed(target, candidates[..candidates.size - 1], axis, layers[..layers.size - 1], position)
  }
}

proof fn one_more_position(along: Pattern, layers: [Layer], position: Int) {
  require position >= 0
  claim supplied_below(along, layers, position + 1)
    == supplied_below(along, layers, position)
      + if along.has(position) { supplied_at(layers, position) } else { 0 }
  claim along.shared_below(along, position + 1)
    == along.shared_below(along, position) + Int(along.has(position))

  if layers.last() is some(last) {
    one_more_position(along, layers[..layers.size - 1], position)
    prove along.shared_below(last.pattern, position + 1)
      == along.shared_below(last.pattern, position)
        + Int(along.has(position) and last.pattern.has(position))
  }
}

proof fn none_are_left(target: [Pattern], candidates: [Selection]) {
  require every axes in candidates { axes.size == target.size }
  claim total_from(target, candidates, target.size) == candidates.size
}
