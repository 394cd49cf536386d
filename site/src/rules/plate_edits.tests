import ./example
import ./helpers { small_fridge }
import ./refusal { Refusal }

test "a temperature has to stay strictly between its neighbors" {
  var fridge = small_fridge()
  for kelvin in [10.0, 11.0, 0.5, 0.4] {
    expect set_temperature(edit fridge, 1, kelvin) fails Refusal { .. }
  }

  expect set_temperature(edit fridge, 0, 100.0) fails Refusal { .. }
  expect set_top(edit fridge, 10.0) fails Refusal { .. }
  expect fridge == small_fridge()
}

test "a new plate leaves each attenuator on the plate that it was on" {
  var fridge = small_fridge()
  insert(edit fridge, 2)
  expect fridge.plates.map(plate => plate.kelvin) == [10.0, 1.0, 0.707, 0.5]
  expect fridge.lines.map(line => line.attenuation()) == [[0, 10, 0, 20], [0, 0]]
}

test "a plate isn't added where no temperature fits" {
  var fridge = small_fridge()
  set_temperature(edit fridge, 2, 0.9999)
  expect insert(edit fridge, 2) fails Refusal { .. }
  set_temperature(edit fridge, 2, 0.0001)
  expect insert(edit fridge, 3) fails Refusal { .. }
}

test "a removed plate's attenuators move up, and its cables run on" {
  var fridge = example.refrigerator()
  remove(edit fridge, 1)
  expect fridge.lines[0].attenuation() == [20, 0, 20, 20] and fridge.lines[2].cables == [1, 2, 2, 2]
  expect fridge.plates.map(plate => plate.length) == [200.0, 540.0, 170.0, 140.0]
  remove(edit fridge, 0)
  expect fridge.lines[0].attenuation() == [20, 20, 20]
}

test "any run of changes is either made or refused" (steps: [(Bool, u8)]) {
  var fridge = small_fridge()
  for (adds, place) in steps {
    size = fridge.plates.size
    (if adds {
      insert(edit fridge, Int(place) % (size + 1))
    } else {
      remove(edit fridge, Int(place) % size)
    }) catch _ {
      continue
    }

    expect fridge.plates.size == (if adds { size + 1 } else { size - 1 })
    expect fridge.lines[0].attenuation().sum() == 30
  }
}
