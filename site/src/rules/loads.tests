import ./conduction { Warning }
import ./example
import ./helpers { is_close, small_fridge, table_of, varied_fridge }

const microwatt = 1_000_000_000

test "each plate's load is divided by source" {
  [upper, middle, lower] = of(small_fridge()) else panic("there are three plates")
  expect upper.total() == (500_000 + 5 * 49_500) * microwatt
  expect middle.shares == [
    Share { source: :line(0, :conduction), heat: 2 * 495 * microwatt },
    Share { source: :line(0, :attenuators), heat: 2 * 900 * microwatt },
    Share { source: :line(1, :conduction), heat: 3 * 495 * microwatt },
  ]
  expect lower.shares == [
    Share { source: :other, heat: 100 * microwatt },
    Share { source: :line(0, :extended), heat: 7_500_000_000 },
    Share { source: :line(0, :attenuators), heat: 2 * 99 * microwatt },
    Share { source: :line(0, :leftover), heat: 2 * microwatt },
  ]
}

test "each kind of line has its own headroom" {
  plates = of(small_fridge())

  // Lower has 692.5 µW to spare, and a drive line brings it 103.75 µW.
  expect headroom.of(plates.map(plate => plate.budget(:line(0)))) == :fits(6, [2])

  // Upper has 1252.5 mW to spare for 49.5 mW a line, and Middle has 15,725 µW for 495 µW.
  expect headroom.of(plates.map(plate => plate.budget(:line(1)))) == :fits(25, [0])
}

test "the leftover signal stays on the last plate that its line reaches" {
  var fridge = small_fridge()
  fridge.lines[1].signal = -30.0
  expect line_heat(fridge, fridge.lines[1]).map(heat => heat.leftover) == [0, microwatt, 0]
}

test "a coax conducts through all three of its layers" {
  // These integrals from 45 to 295 K, of steel and of PTFE, were summed in small steps elsewhere.
  fridge = example.refrigerator()
  expected = (2843.876 * 1.78074e-6 + 63.455 * 1.98611e-6) / 0.2
  expect is_close(
    heat.to_watts(line_heat(fridge, fridge.lines[0])[0].conduction),
    expected,
    within: 1e-5,
  )
}

test "a table is warned of only where a line takes it too far" {
  var fridge = small_fridge()
  expect conduction.warnings(fridge) == [Warning { material: 0, plates: [2] }]
  fridge.lines[0].count = 0
  fridge.top = 101.0
  expect conduction.warnings(fridge) == [Warning { material: 0, plates: [0, 2] }]
  fridge.lines[0] = fridge.lines[0].ending_at(1)
  expect conduction.warnings(fridge) == [Warning { material: 0, plates: [0] }]
}

test "the most heat that can be entered is still counted" {
  var fridge = small_fridge()
  fridge.top = 1000.0
  fridge.materials[0].table = table_of([(0.0001, 1e-12), (0.00011, 1e5)])
  fridge.cables[0].strands = 100
  fridge.cables[0].layers[0].diameter = 20.0
  fridge.plates[0].length = 10.0
  fridge.lines[0].count = 100_000
  fridge.lines = List.filled(12, fridge.lines[0])
  expect headroom.of(of(fridge).map(plate => plate.budget(:line(0)))) == :overloaded([0, 1, 2])
}

test "each source's figure, and the part that's a guess, count every kind of line" (seed: Int) {
  fridge = varied_fridge(seed)
  for load in of(fridge) {
    var guessed: i128 = 0
    for kind, line in fridge.lines {
      guessed += line.count * load.one_line[kind].extended
      for cause in Cause.all {
        expect load.from(:line(kind, cause)) == line.count * load.one_line[kind].by(cause)
      }
    }

    expect load.extended() == guessed
  }
}
