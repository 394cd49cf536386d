// Each further batch adds the same heat to a plate, whatever is fitted already.
part of extra_lines

pub proof fn loads_grow(fridge: Fridge, fuller: Fridge, batch: Batch, more: Size) {
  require has_more(fridge, fuller, batch, more)
  require loads.of(fridge) returns _, loads.of(fuller) returns _
  claim every plate, load in loads.of(fridge) {
    heat_on(loads.of(fuller)[plate]) == heat_on(load) + more * from_batch(load, batch)
  } by {
    load_grows(fridge, fuller, batch, more, plate)
  }
}

proof fn load_grows(fridge: Fridge, fuller: Fridge, batch: Batch, more: Size, plate: Size) {
  require has_more(fridge, fuller, batch, more), plate < fridge.plates.size
  require loads.of(fridge) returns _, loads.of(fuller) returns _

  spec before = loads.of(fridge)[plate]
  spec after = loads.of(fuller)[plate]
  claim heat_on(after) == heat_on(before) + more * from_batch(before, batch)

  // What one line brings doesn't depend on how many are fitted.
  prove before.one_line == after.one_line
  match batch {
    :line(kind) => sum_grows(fridge.lines, fuller.lines, before.one_line, kind, more)
    :set => sum_grows_by_sets(fridge.lines, fuller.lines, before.one_line, more, fridge.lines.size)
  }
}

proof fn sum_grows(lines: [Line], fuller: [Line], one_line: [LineHeat], kind: Size, more: Size) {
  require kind < lines.size, fuller.size == lines.size, one_line.size == lines.size
  require every at, line in lines {
    fuller[at].count == line.count + (if at == kind { more } else { 0 })
  }

  claim loads.from_lines(fuller, one_line)
    == loads.from_lines(lines, one_line) + more * in_all(one_line[kind])

  sum_differs_at(
    range_list(0, lines.size),
    kind,
    at => loads.times(fuller[at].count, one_line[at]),
    at => loads.times(lines[at].count, one_line[at]),
  )
}

// This goes by induction, over the first `kinds` kinds of line.
proof fn sum_grows_by_sets(
  lines: [Line],
  fuller: [Line],
  one_line: [LineHeat],
  more: Size,
  kinds: Size,
) {
  require fuller.size == lines.size, one_line.size == lines.size, kinds <= lines.size
  require every at, line in lines { fuller[at].count == line.count + more * line.in_set }
  claim range_list(0, kinds).sum(at => loads.times(fuller[at].count, one_line[at]))
    == range_list(0, kinds).sum(at => loads.times(lines[at].count, one_line[at]))
      + more * range_list(0, kinds).sum(at => lines[at].in_set * in_all(one_line[at]))

  if kinds > 0 {
    sum_grows_by_sets(lines, fuller, one_line, more, kinds - 1)
    (line, one) = (lines[kinds - 1], one_line[kinds - 1])
    prove loads.times(fuller[kinds - 1].count, one)
      == loads.times(line.count, one) + more * (line.in_set * in_all(one))
  }
}
