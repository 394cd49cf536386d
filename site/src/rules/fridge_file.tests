import ./helpers { small_fridge, varied_fridge }

test "a file reads back as it was written" (seed: Int) {
  expect read(write(varied_fridge(seed))) == varied_fridge(seed)
}

fn reason_for(lines: [Text]) -> Text {
  _ = read(lines.join("\n")) catch refusal { return refusal.reason }
  "It opened."
}

// A file has each key at the start of a line.
fn key_of(line: Str) -> Str? { (try line.trim().strip_prefix(`"`)).cut('"').0 }

// The harm is an answer that leaves out something that the file says.
test "a key that's misspelled is refused by name, wherever it is" (seed: Int) {
  lines = write(varied_fridge(seed)).lines().map(line => Text(line))
  for at, line in lines {
    key = key_of(line) else continue
    var edited = copy lines
    edited[at] = line.replace(`"` + key + `"`, json.quote(key.upper_ascii()))
    expect reason_for(edited).contains(key.upper_ascii())
  }
}

// One of the file's own keys is either out of place or repeated, and would be passed over too.
test "a key that's added is refused by name, wherever it is and whatever it holds" {
  var fridge = small_fridge()
  fridge.lines[1].signal = -30.0
  lines = write(fridge).lines().map(line => Text(line))
  keys = lines.filter_map(line => key_of(line).map(key => Text(key)))
  added = each(Set.of(keys + ["note", "signal ", "$schema", "Kühlleistung in W"]).keys())
  value = each("null", "1", `""`, "[]", `{}`)
  for at, line in lines {
    if key_of(line) is none { continue }
    var edited = copy lines
    edited.insert(at, "{json.quote(added)}: {value},")
    expect reason_for(edited).contains(added)
  }
}

test "a file that another program has rewritten still opens" {
  (ours, theirs) = each(
    (`"count": 2`, `"count": 2.0`),
    (`"attenuators": []`, `"attenuators": null`),
    (`"attenuators": [],`, ""),
    (`"signal"`, `"sign\u0061l"`),
  )
  text = write(small_fridge())
  expect text.contains(ours)
  expect read("\u{feff}{text.replace(ours, theirs)}") == small_fridge()
}
