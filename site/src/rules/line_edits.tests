import ./example
import ./helpers { varied_fridge }
import ./refusal { Refusal }

test "a thirteenth kind of line is refused" {
  var fridge = example.refrigerator()
  for _ in 4..12 { duplicate(edit fridge, 1) }

  expect duplicate(edit fridge, 1) fails Refusal {
    reason: "There can be at most 12 kinds of line.",
  }

  expect fridge.lines.size == 12
}

test "a thirteenth attenuator is refused" {
  var line = copy example.refrigerator().lines[1]
  for _ in 2..12 { add_attenuator(edit line) }

  expect add_attenuator(edit line) fails Refusal {
    reason: "A line can have at most 12 attenuators.",
  }

  expect line.attenuation() == [100, 20, 10, 0, 0]
}

// The example, with attenuators of these sizes on Drive's warmest plate.
fn with_sizes(sizes: [Decibels]) -> Fridge {
  var fridge = example.refrigerator()
  fridge.lines[0].attenuators = sizes.map(decibels => Attenuator { decibels, plate: 0 })
  fridge
}

fn replaced_from(first: Size, sizes: [Decibels]) -> List<Decibels> {
  var fridge = with_sizes(sizes)
  replace_attenuators_evenly(edit fridge, 0, first)
  fridge.lines[0].attenuation()
}

test "a total that divides gives every plate the same size" {
  expect replaced_from(1, [20, 10]) == [0, 7.5, 7.5, 7.5, 7.5]
  expect replaced_from(3, [60, 30, 30]) == [0, 0, 0, 60, 60]
  expect replaced_from(0, [0.5]) == [0.1, 0.1, 0.1, 0.1, 0.1]
}

test "a total that doesn't divide is kept, and the warmest plates get the odd tenths" {
  expect replaced_from(2, [60, 10]) == [0, 0, 23.4, 23.3, 23.3]
  expect replaced_from(2, [20]) == [0, 0, 6.7, 6.7, 6.6]
  expect replaced_from(3, [60, 59.9]) == [0, 0, 0, 60, 59.9]
}

test "a size that's out of range is refused, however narrowly" {
  expect replaced_from(0, [60, 60, 60, 60, 60, 0.1]) fails Refusal {
    reason: "Each attenuator would be over 60 dB, which is the largest size.",
  }

  expect replaced_from(0, [0.4]) fails Refusal {
    reason: "Each attenuator would be under 0.1 dB, which is the smallest size.",
  }

  expect replaced_from(0, []) fails Refusal { reason: "Drive lines have no attenuators to spread." }
}

test "an even replacement is like dealing the tenths out to the plates, one at a time" (seed: Int) {
  start = varied_fridge(seed)
  for kind, line in start.lines {
    for first in 0..line.reach() {
      var dealt = List.filled(line.reach() - first, 0)
      for tenth in 0..line.attenuators.sum(part => part.decibels.units) {
        dealt[tenth % dealt.size] += 1
      }

      var fridge = copy start, expected = copy start
      if dealt.all(tenths => 1 <= tenths <= 600) {
        replace_attenuators_evenly(edit fridge, kind, first)
        expected.lines[kind].attenuators = List.filled_by(dealt.size, at => Attenuator {
          decibels: Decibels.units(dealt[at]),
          plate: first + at,
        })
      } else {
        expect replace_attenuators_evenly(edit fridge, kind, first) fails Refusal { .. }
      }

      expect fridge == expected
    }
  }
}
