import ./example
import ./refusal { Refusal }

test "a thirteenth kind of line is refused" {
  var fridge = example.refrigerator()
  for _ in 4..12 { duplicate(edit fridge, 1) }

  expect duplicate(edit fridge, 1) fails Refusal {
    reason: "There can be at most 12 kinds of line.",
  }

  expect fridge.lines.size == 12
}

test "a thirteenth attenuator is refused" {
  var line = copy example.refrigerator().lines[1]
  for _ in 2..12 { add_attenuator(edit line) }

  expect add_attenuator(edit line) fails Refusal {
    reason: "A line can have at most 12 attenuators.",
  }

  expect line.attenuation() == [100, 20, 10, 0, 0]
}
