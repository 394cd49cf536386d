import ./example

test "the example reads back as it was written" {
  expect json.decode<Fridge>(json.encode(example.refrigerator())) == example.refrigerator()
}

test "a refrigerator that makes no sense can't be read" {
  saved = json.encode(example.refrigerator())
  for (sound, broken) in [
    (`"kelvin":3.5`, `"kelvin":45`),
    (`"kelvin":45`, `"kelvin":296`),
    (`"in_set":8`, `"in_set":1001`),
    (`"in_set":8`, `"in_set":-1`),
    (`"in_set":8`, `"in_set":2.5`),
    (`"plate":4`, `"plate":5`),
    (`"cables":[3,3,3,3,3]`, `"cables":[3,3,3,3,4]`),
    (`"cables":[3,3,3,3,3]`, `"cables":[3,3,3,3,3,3]`),
    (`"material":4`, `"material":5`),
    (`"diameter":1.67`, `"diameter":0.51`),
    (`"kelvin":77`, `"kelvin":40`),
  ] {
    expect json.try_decode<Fridge>(saved.replace(sound, broken)) is none
  }
}
