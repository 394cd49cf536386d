import ./attenuators { Attenuator, Rating }
import ./example
import ./helpers { faint_fridge, is_close, small_fridge, varied_fridge }
import ./model
import ./signal { Dbm }

data Part { decibels: Rating, plate: Plate }
type Plate = Size where it < 3
type Parts = List<Part> where it.size <= 4

fn fridge_with(parts: [Part], level: Dbm) -> Fridge {
  var fridge = small_fridge()
  fridge.lines[0].signal = level
  fridge.lines[0].attenuators =
    parts.map(part => Attenuator { decibels: part.decibels, plate: part.plate })
  fridge
}

fn compare_first(fridge: Fridge) -> Comparison { compare(fridge, loads.of(fridge), 0, :line(0)) }

test "ways that put the same decibels on each plate count once" {
  // Two 10s and a 20 have 6 × 3 placements. "10 + 10 here, 20 there" equals its reverse 3 times.
  parts = [
    Part { decibels: 10, plate: 0 },
    Part { decibels: 10, plate: 1 },
    Part { decibels: 20, plate: 2 },
  ]
  comparison = compare_first(fridge_with(parts, 0.0))
  expect comparison.ways.size == 15 and comparison.present().attenuation == [10, 10, 20]
}

test "every placement is among the ways" (parts: Parts, others: [Plate; 4]) {
  fridge = fridge_with(parts, 0.0)
  wanted = placements.attenuation(fridge.lines[0], others[..parts.size].map(plate => Size(plate)))
  expect compare_first(fridge).ways.count(way => way.attenuation == wanted) == 1
}

test "a way promises just what using it gives" (parts: Parts, level: Dbm, reach: Plate) {
  var fridge = fridge_with(parts, level)
  fridge.lines[0] = fridge.lines[0].ending_at(reach)
  for way in compare_first(fridge).ways {
    fridge.lines[0].move_attenuators(way.placement)
    expect fridge.lines[0].attenuation() == way.attenuation
    expect headroom.of(loads.of(fridge).map(plate => plate.budget(:line(0)))) == way.headroom
  }
}

test "a way promises just the sets that using it gives, whatever its kind has in one" (seed: Int) {
  fridge = varied_fridge(seed)
  for kind in 0..fridge.lines.size {
    for way in compare(fridge, loads.of(fridge), kind, :set).ways {
      var moved = copy fridge
      moved.lines[kind].move_attenuators(way.placement)
      expect extra_lines.of(loads.of(moved), :set) == way.headroom
    }
  }
}

test "the best ways are those that nothing beats" (parts: Parts, level: Dbm) {
  comparison = compare_first(fridge_with(parts, level))
  best = comparison.best()
  for way in comparison.ways {
    is_beaten = comparison.ways.any(other => {
      (other.rank() > way.rank() and other.noise <= way.noise)
        or (other.rank() >= way.rank() and other.noise < way.noise)
    })

    is_listed = best.any(other => other.rank() == way.rank() and other.noise == way.noise)
    expect is_listed == (way.rank() >= 0 and not is_beaten)
  }
}

test "a suggestion gains on one count, and gives up nothing on the other" (
  parts: Parts,
  level: Dbm,
) {
  comparison = compare_first(fridge_with(parts, level))
  present = comparison.present()
  if present.rank() < 0 { return }
  no_worse =
    comparison.ways.filter(way => way.rank() >= present.rank() and way.noise <= present.noise)
  (roomier, quieter) = (comparison.roomier() else present, comparison.quieter() else present)
  expect no_worse.has(roomier) and no_worse.all(way => way.rank() <= roomier.rank())
  expect no_worse.has(quieter) and no_worse.all(way => way.noise >= quieter.noise)
}

test "with too many ways to try, the smallest attenuators stay put" {
  var line = copy example.refrigerator().lines[0]
  line.attenuators = [1, 16, 2, 8, 4].map(size => Attenuator { decibels: Decibels(size), plate: 4 })
  found = placements.of(line, 200)
  expect found.all.size == 125 and found.unmoved == 2
  expect found.all.all(placement => placement[0] == 4 and placement[2] == 4)
}

test "each way's noise agrees with a plain model, for any kind of line" (seed: Int) {
  fridge = varied_fridge(seed)
  for kind, line in fridge.lines {
    for way in compare(fridge, loads.of(fridge), kind, :line(kind)).ways {
      var moved = copy line
      moved.move_attenuators(way.placement)
      expect is_close(way.noise, model.noise(fridge, moved), within: 1e-6)
    }
  }
}

test "a way with no limit fits more lines than one that has a limit" {
  limited = compare_first(small_fridge()).present()
  expect compare_first(faint_fridge()).present().rank() > limited.rank()
}
