import ./example
import ./fridge { Plate }
import ./helpers { small_fridge, varied_fridge }
import ./model

// The model's sums are good to a part in a million. Each layer and each attenuator is rounded to
// the femtowatt.
fn doubt(watts: F64) -> F64 { watts * 1e-6 + 4e-15 }

fn agrees(found: heat.Femtowatts, watts: F64) -> Bool {
  (F64(found) * 1e-15 - watts).abs() <= doubt(watts)
}

test "one line's heat agrees with a plain model, cause by cause" (seed: Int) {
  fridge = varied_fridge(seed)
  for plate, load in loads.of(fridge) {
    for kind, line in fridge.lines {
      (found, expected) = (load.one_line[kind], model.one_line(fridge, line, plate))
      expect agrees(found.conduction, expected.tabled) and agrees(found.extended, expected.extended)
      expect agrees(found.attenuators, expected.absorbed)
        and agrees(found.leftover, expected.leftover)
    }
  }
}

// The least and the most that a plate may have to spare, with `more` batches fitted. It's
// one line's heat that's rounded, so the doubt grows with the number of lines.
fn spare(fridge: Fridge, plate: Size, batch: Batch, more: i128) -> (F64, F64) {
  var watts = fridge.plates[plate].capacity - fridge.plates[plate].other_load, margin = 1e-15
  for at, line in fridge.lines {
    added = if batch == :set { line.in_set } else if batch == :line(at) { 1 } else { 0 }
    count = F64(line.count) + F64(more) * F64(added)
    one = model.one_line(fridge, line, plate).total()
    watts -= count * one
    margin += count * doubt(one)
  }

  (watts - margin, watts + margin)
}

test "by a plain model too, the promised lines or sets fit and one more doesn't" (seed: Int) {
  fridge = varied_fridge(seed)
  for batch in List.filled_by(fridge.lines.size, kind => Batch.line(kind)) + [Batch.set] {
    match of(loads.of(fridge), batch) {
      :fits(lines, plates) => {
        for plate in 0..fridge.plates.size { expect spare(fridge, plate, batch, lines).1 >= 0.0 }
        expect plates.all(plate => spare(fridge, plate, batch, lines + 1).0 < 0.0)
      }
      :overloaded(plates) => expect plates.all(plate => spare(fridge, plate, batch, 0).0 < 0.0)
      // Each of these cables brings more than a femtowatt.
      :unlimited => expect batch == :set and fridge.lines.all(line => line.in_set == 0)
    }
  }
}

// This wire brings Lower 288.46 fW, which counts as 288. Without that rounding, 3,466,666 would
// fit.
test "a number in the millions is only as exact as a femtowatt for each line" {
  var fridge = small_fridge()
  fridge.cables[0].layers[0].diameter /= 1000.0
  fridge.lines = [Line { name: "Hair", count: 0, cables: [0, 0, 0] }]
  fridge.plates[2] = Plate { ..fridge.plates[2], capacity: 1e-6, other_load: 0.0, length: 1300.0 }
  expect of(loads.of(fridge), :line(0)) == :fits(3_472_222, [2])
}

test "the varied refrigerators have every sort of answer that the tests above need" {
  batch = each(Batch.line(0), Batch.set)
  answers = List.filled_by(100, seed => of(loads.of(varied_fridge(seed)), batch))
  expect answers.count(answer => answer is :overloaded(_)) >= 5
  expect answers.count(answer => answer is :fits(lines, _) and lines < 1000) >= 10
  expect answers.count(answer => answer is :fits(_, plates) and not plates.has(0)) >= 10
}

test "a set's lines all count against each plate" {
  (numbers, expected) = each(
    ([8, 8, 1, 0], Headroom.fits(5, [3])),
    ([8, 10, 1, 0], Headroom.fits(5, [3, 4])),
    ([42, 59, 0, 0], Headroom.fits(0, [3, 4])),
    ([0, 1, 0, 0], Headroom.fits(59, [4])),
  )
  var fridge = example.refrigerator()
  for kind, number in numbers { fridge.lines[kind].in_set = number }
  expect of(loads.of(fridge), :set) == expected
}
