part of samples

// Every number shares its nearest constants, and so its stand-in, with one of the probes.
proof fn has_a_probe(axis: Axis, probes: [Int], number: Int) {
  require covers(probes, axis.marks)
  claim any probe in probes { axis.stand_in(probe) == axis.stand_in(number) }

  (below, above) = (axis.nearest_below(number), axis.nearest_above(number))
  near = match (below, above) {
    (some(low), _) => min(low + 1, number)
    (none, some(high)) => high - 1
    (none, none) => 0
  }

  prove probes.has(near)
}

spec fn covers(probes: [Int], all_marks: [Mark]) -> Bool {
  probes.has(0) and every mark in all_marks {
    if mark is some(at) { probes.has(at - 1) and probes.has(at) and probes.has(at + 1) }
  }
}
