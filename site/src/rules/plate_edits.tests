import ./example
import ./helpers { small_fridge }
import ./refusal { Refusal }

test "a temperature has to stay strictly between its neighbors" {
  var fridge = small_fridge()
  for kelvin in [10.0, 11.0, 0.5, 0.4] {
    expect set_temperature(edit fridge, 1, kelvin) fails Refusal { .. }
  }

  expect set_temperature(edit fridge, 0, 100.0) fails Refusal { .. }
  expect set_top(edit fridge, 10.0) fails Refusal { .. }
  expect fridge == small_fridge()
}

test "a new plate leaves each attenuator on the plate that it was on" {
  var fridge = small_fridge()
  insert(edit fridge, 2)
  expect fridge.plates.map(plate => plate.kelvin) == [10.0, 1.0, 0.707, 0.5]
  expect fridge.lines.map(line => line.attenuation()) == [[0, 10, 0, 20], [0, 0]]
}

test "a plate isn't added where no temperature fits" {
  var fridge = small_fridge()
  set_temperature(edit fridge, 2, 0.9999)
  expect insert(edit fridge, 2) fails Refusal { .. }
  set_temperature(edit fridge, 2, 0.0001)
  expect insert(edit fridge, 3) fails Refusal { .. }
}

test "a removed plate's attenuators move up, and its cables run on" {
  var fridge = example.refrigerator()
  remove(edit fridge, 1)
  expect fridge.lines[0].attenuation() == [20, 0, 20, 20] and fridge.lines[2].cables == [1, 2, 2, 2]
  expect fridge.plates.map(plate => plate.length) == [200.0, 540.0, 170.0, 140.0]
  remove(edit fridge, 0)
  expect fridge.lines[0].attenuation() == [20, 20, 20]
}

test "any run of changes is either made or refused" (steps: [(Bool, u8)]) {
  var fridge = small_fridge()
  for (adds, place) in steps {
    size = fridge.plates.size
    (if adds {
      insert(edit fridge, Int(place) % (size + 1))
    } else {
      remove(edit fridge, Int(place) % size)
    }) catch _ {
      continue
    }

    expect fridge.plates.size == (if adds { size + 1 } else { size - 1 })
    expect fridge.lines[0].attenuation().sum() == 30
  }
}

test "the two halves of any length add up to it exactly" (length: Length) {
  expect halves_exactly(length)
}

// The length of cable from the top flange to each plate, by its name. It's in units of 2⁻⁴⁹ mm, of
// which every Length is a whole number, so that the sums don't round.
fn depths(fridge: Fridge) -> Map<Text, i128> {
  var found = Map<Text, i128>(), depth: i128 = 0
  for plate in fridge.plates {
    depth += plate.length.ldexp(49).to_int() else panic("10,000 mm fits")
    found[plate.name] = depth
  }

  found
}

type Places = List<u8> where it.size <= 5

test "a plate added anywhere lengthens no cable, and removing it undoes it" (
  lengths: (Length, Length, Length, Length, Length),
  ends: (u8, u8),
  places: Places,
) {
  var fridge = example.refrigerator()
  for at, length in [lengths.0, lengths.1, lengths.2, lengths.3, lengths.4] {
    fridge.plates[at].length = length
  }

  for kind, end in [ends.0, ends.1] {
    fridge.lines[kind] = fridge.lines[kind].ending_at(Int(end) % 5)
  }

  for place in places {
    at = Int(place) % (fridge.plates.size + 1)
    larger = after_insert(fridge, at) catch _ {
      expect at < fridge.plates.size and fridge.plates[at].length < 20.0
      continue
    }

    for name, depth in depths(fridge) { expect depths(larger).get(name) == depth }
    expect after_remove(larger, at) == fridge
    fridge = larger
  }
}
