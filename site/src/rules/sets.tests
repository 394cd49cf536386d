import ./heat
import ./helpers { faint_fridge, small_fridge, varied_fridge }

fn fitted(take fridge: Fridge, sets: Int) -> Fridge {
  fit(edit fridge, Integer.from_int(sets))
  fridge
}

fn obstacle_to(fridge: Fridge, sets: Int) -> Obstacle? { obstacle(fridge, Integer.from_int(sets)) }

// This adds the lines by hand, and works out the loads again.
test "sets are fitted, or else refused by just what they'd put on each plate" (
  seed: Int,
  more: u8,
) {
  var start = varied_fridge(seed)
  start.lines[0].in_set += 1
  sets = Int(more) + 1
  var fuller = copy start
  for edit line in fuller.lines { line.count += sets * line.in_set }

  var over = List<Excess>()
  for plate, load in loads.of(fuller) {
    excess = load.total() - load.capacity
    if excess > 0 { over.push(Excess { plate, heat: Integer.from_i128(excess) }) }
  }

  if over.is_empty() {
    expect fitted(start, sets) == fuller
  } else {
    expect obstacle_to(start, sets) == :overloads(over)
  }
}

test "a set that fills a plate exactly is fitted, but not with a femtowatt less" {
  var fridge = small_fridge()
  fridge.lines[0].in_set = 2
  full = loads.of(fitted(fridge, 1))[2].total()
  fridge.plates[2].capacity = heat.to_watts(full)
  expect fitted(fridge, 1).lines[0].count == 4
  fridge.plates[2].capacity = heat.to_watts(full - 1)
  expect obstacle_to(fridge, 1) == :overloads([Excess { plate: 2, heat: Integer.from_int(1) }])
}

test "a kind can reach 100,000 lines, and each that would pass that is named" {
  var fridge = faint_fridge()
  for edit line in fridge.lines { line.in_set = 1 }
  expect fitted(fridge, 99_997).lines.map(line => line.count) == [99_999, 100_000]
  expect obstacle_to(fridge, 99_998) == :too_many_lines([1])
  expect obstacle_to(fridge, Int.max_value()) == :too_many_lines([0, 1])
}

test "an empty set is refused first, and then a plate that's over, even one that gets nothing" {
  var fridge = small_fridge()
  fridge.plates[2].capacity = 300e-6
  expect obstacle_to(fridge, 1) == :empty
  fridge.lines[1].in_set = 1
  expect obstacle_to(fridge, 1) is some(:overloads([Excess { plate: 2, .. }]))
  expect obstacle_to(fridge, 200_000) is some(:overloads([_, _, _]))
}
