import ./example
import ./loads
import ./refusal { Refusal }

test "removing a cable or a material that isn't used changes no load" {
  var fridge = example.refrigerator()
  expect remove_cable(edit fridge, 0) fails Refusal { .. }
  fridge.lines[0].cables.fill(2)
  before = loads.of(fridge)

  expect remove_material(edit fridge, 0) fails Refusal { .. }
  remove_cable(edit fridge, 0)
  remove_material(edit fridge, 0)
  expect loads.of(fridge) == before and fridge.cables.size == 3 and fridge.materials.size == 4
}

test "a layer has to stay between its neighbors" {
  var coax = copy example.refrigerator().cables[0]
  for diameter in [0.51, 2.19] {
    expect set_diameter(edit coax, 1, diameter) fails Refusal { .. }
  }

  set_diameter(edit coax, 1, 2.0)
  expect coax.layers.map(layer => layer.diameter) == [0.51, 2.0, 2.19]
}

test "layers are peeled off and added outside" {
  var coax = copy example.refrigerator().cables[0]
  set_layer_count(edit coax, 1)
  set_layer_count(edit coax, 3)
  expect coax.layers.map(layer => layer.diameter) == [0.51, 0.765, 1.15]
  set_layer_count(edit coax, 1)
  set_diameter(edit coax, 0, 10.0)
  expect set_layer_count(edit coax, 3) fails Refusal { .. }
  expect coax.layers.size == 1
}
