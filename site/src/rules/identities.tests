import ./example

// The example, with three more materials that look alike.
fn with_spares() -> Fridge {
  var fridge = example.refrigerator()
  fridge.materials += List.filled(3, fridge.materials[0])
  fridge
}

test "an edit rearranges things only if it adds or removes one" {
  var fridge = example.refrigerator(), known = Identities(fridge)
  fridge.plates[0].name = "Shield"
  fridge.lines[0].attenuators[0].decibels = 3
  known.follow(fridge, :edited)
  expect known.arrangement == 0
  fridge.lines[1].attenuators.truncate(1)
  known.follow(fridge, :edited)
  expect known.arrangement == 1
}

test "another browser tab rearranges things by a name or a size, and not by another figure" {
  var fridge = example.refrigerator(), known = Identities(fridge)
  fridge.lines[0].count = 1
  known.follow(fridge, :other_tab)
  expect known.arrangement == 0
  match each("name", "size") {
    "name" => fridge.cables[3].name = "Loom"
    else => fridge.lines[1].attenuators[1].decibels = 3
  }

  known.follow(fridge, :other_tab)
  expect known.arrangement == 1
}

test "a removed material takes its own id along, which only Undo brings back" {
  var fridge = with_spares(), known = Identities(fridge)
  (ids, at) = (copy known.material_ids, each(5..8))
  var left = copy ids
  _ = left.remove(at)
  _ = fridge.materials.remove(at)
  known.follow(fridge, :material_removed(at))
  expect known.material_ids == left

  known.follow(with_spares(), each(Origin.edited, :replaced, :other_tab))
  expect known.material_ids[..7] == left and not ids.has(known.material_ids[7])
  known.follow(with_spares(), :restored(ids))
  expect known.material_ids == ids
}

test "the kinds below a removed one get new ids, and those above it keep theirs" {
  var fridge = example.refrigerator(), known = Identities(fridge)
  ids = copy known.kind_ids
  _ = fridge.lines.remove(1)
  known.follow(fridge, :edited)
  expect known.kind_ids[0] == ids[0] and known.kind_ids[1..].all(id => not ids.has(id))
  expect Set.of(known.kind_ids).size == 3
}
