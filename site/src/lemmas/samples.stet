part of samples

// Every number shares its nearest constants, and so its stand-in, with one of the probes.
proof fn has_a_probe(axis: Axis, probes: [Value], number: Int) {
  require covers(probes, axis) and axis.definition.kind != :text
  claim any probe in probes { axis.stand_in(probe) == axis.stand_in(:number(number)) }

  held = axis.definition.nearest_in_range(number)
  (below, above) = (axis.nearest_below(held), axis.nearest_above(held))
  near = match (below, above) {
    (some(low), _) => min(low + 1, held)
    (none, some(high)) => high - 1
    (none, none) => 0
  }

  prove probes.has(:number(near))
}

spec fn covers(probes: [Value], axis: Axis) -> Bool {
  if axis.definition.kind == :text {
    return probes.has(:text(axis.unnamed_text())) and every constant in axis.constants {
      if constant is some(:text(text)) { probes.has(:text(text)) }
    }
  }

  probes.has(:number(0)) and every constant in axis.constants {
    if constant is some(:number(at)) {
      probes.has(:number(at - 1)) and probes.has(:number(at)) and probes.has(:number(at + 1))
    }
  }
}
