import ./fridge

// The harm is an answer for a number that's only near the one that was typed.
test "any level is taken just as it's typed" (typed: Dbm) {
  expect level("{typed}") == typed and level("{typed} dBm") == typed
}

test "so is any other quantity" (
  temperature: Kelvin,
  watts: (Capacity, OtherLoad),
  millimeters: (Length, Diameter),
  gigahertz: Gigahertz,
  decibels: Rating,
) {
  expect kelvin("{temperature} K", 1.0) == temperature
  expect capacity("{watts.0} W", 1.0) == watts.0 and other_load("{watts.1} W", 1.0) == watts.1
  expect length("{millimeters.0}") == millimeters.0
  expect diameter("{millimeters.1}") == millimeters.1
  expect frequency("{gigahertz} GHz", 1.0) == gigahertz
  expect rating("{decibels}") == decibels
}
