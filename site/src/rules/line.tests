fn drive() -> Line {
  Line {
    name: "Drive",
    count: 1,
    cables: [7, 7, 8],
    attenuators: [Attenuator { decibels: 20, plate: 0 }, Attenuator { decibels: 3, plate: 2 }],
  }
}

test "an attenuator moves only to a plate that its line reaches" {
  var line = drive()
  expect line.move_attenuator(0, 2) and line.attenuation() == [0, 0, 23]
  expect not line.move_attenuator(1, 3) and not line.move_attenuator(2, 0)
  expect line.attenuation() == [0, 0, 23]
}

test "a line keeps its attenuators when its end moves" {
  expect drive().ending_at(1).attenuation() == [20, 3]
  expect drive().ending_at(4).attenuation() == [20, 0, 3, 0, 0]
  expect drive().ending_at(4).cables == [7, 7, 8, 8, 8]
}

test "a line that ends on a removed plate ends on its neighbor, with its attenuators" {
  expect drive().without_plate(2).attenuation() == [20, 3]
  expect drive().without_plate(2).cables == [7, 7]
  expect drive().ending_at(0).without_plate(0) == drive().ending_at(0)
}
