// Moving a line's attenuators changes nothing but the heat of its signal.
part of ways

proof fn same_budgets(
  fridge: Fridge,
  moved: Fridge,
  kind: Size,
  batch: Batch,
  attenuation: [Decibels],
) {
  require only_attenuators_differ(fridge, moved, kind)
  require loads.of(fridge) returns _, loads.of(moved) returns _
  require signal.dissipate(fridge.lines[kind].power(), moved.lines[kind].attenuation()) returns _
  require attenuation == moved.lines[kind].attenuation()

  spec line = fridge.lines[kind]
  spec in_batch = batch.lines_of(fridge.lines, kind)
  claim if with_signal(
    without_signal(loads.of(fridge), kind, line.count, batch, in_batch),
    line,
    in_batch,
    attenuation,
  ) returns quick and extra_lines.budgets(loads.of(moved), batch) returns slow {
    quick == slow
  }

  prove every plate in 0..fridge.plates.size { is_shifted(fridge, moved, kind, plate) } by {
    load_shifts(fridge, moved, kind, plate)
  }
}

spec fn is_shifted(fridge: Fridge, moved: Fridge, kind: Size, plate: Int) -> Bool {
  (before, after) = (loads.of(fridge)[plate], loads.of(moved)[plate])
  (was, now) = (before.one_line[kind], after.one_line[kind])
  line = fridge.lines[kind]
  heat = signal_heat(line, moved.lines[kind].attenuation(), plate)
  after.capacity == before.capacity
    and loads.in_all(now) == was.conduction + was.extended + heat
    and heat_on(after)
      == heat_on(before) - line.count * (was.attenuators + was.leftover) + line.count * heat
    and after.one_set
      == before.one_set - line.in_set * (was.attenuators + was.leftover) + line.in_set * heat
}

proof fn load_shifts(fridge: Fridge, moved: Fridge, kind: Size, plate: Size) {
  require only_attenuators_differ(fridge, moved, kind), plate < fridge.plates.size
  require loads.of(fridge) returns _, loads.of(moved) returns _
  require signal.dissipate(fridge.lines[kind].power(), moved.lines[kind].attenuation()) returns _
  claim is_shifted(fridge, moved, kind, plate)

  (before, after) = (loads.of(fridge)[plate], loads.of(moved)[plate])

  // The other kinds bring what they did, so each sum differs in just one term.
  prove every at in 0..fridge.lines.size { at == kind or before.one_line[at] == after.one_line[at] }

  heat_shifts(fridge, moved, kind, plate)
  sum_shifts(fridge.lines, moved.lines, before.one_line, after.one_line, kind)
  set_shifts(fridge.lines, moved.lines, before.one_line, after.one_line, kind)
}

proof fn sum_shifts(
  lines: [Line],
  moved: [Line],
  before: [LineHeat],
  after: [LineHeat],
  kind: Size,
) {
  require kind < lines.size,
    moved.size == lines.size,
    before.size == lines.size,
    after.size == lines.size
  require every at, line in lines {
    moved[at].count == line.count and (at == kind or before[at] == after[at])
  }

  claim loads.from_lines(moved, after) - loads.times(lines[kind].count, after[kind])
    == loads.from_lines(lines, before) - loads.times(lines[kind].count, before[kind])

  sum_differs_at(
    range_list(0, lines.size),
    kind,
    at => loads.times(moved[at].count, after[at]),
    at => loads.times(lines[at].count, before[at]),
  )
}

proof fn set_shifts(
  lines: [Line],
  moved: [Line],
  before: [LineHeat],
  after: [LineHeat],
  kind: Size,
) {
  require kind < lines.size,
    moved.size == lines.size,
    before.size == lines.size,
    after.size == lines.size
  require every at, line in lines {
    moved[at].in_set == line.in_set and (at == kind or before[at] == after[at])
  }

  claim loads.from_set(moved, after) - lines[kind].in_set * loads.in_all(after[kind])
    == loads.from_set(lines, before) - lines[kind].in_set * loads.in_all(before[kind])

  sum_differs_at(
    range_list(0, lines.size),
    kind,
    at => moved[at].in_set * loads.in_all(after[at]),
    at => lines[at].in_set * loads.in_all(before[at]),
  )
}

proof fn heat_shifts(fridge: Fridge, moved: Fridge, kind: Size, plate: Size) {
  require only_attenuators_differ(fridge, moved, kind), plate < fridge.plates.size
  require signal.dissipate(fridge.lines[kind].power(), moved.lines[kind].attenuation()) returns _
  claim if loads.line_heat(fridge, fridge.lines[kind]) returns before
      and loads.line_heat(moved, moved.lines[kind]) returns after {
    after[plate].conduction == before[plate].conduction
      and after[plate].extended == before[plate].extended
      and after[plate].attenuators + after[plate].leftover
        == signal_heat(fridge.lines[kind], moved.lines[kind].attenuation(), plate)
  }
}
