// The set: so many lines of each kind, which are added together.
import ./fridge { Fridge }

pub fn is_empty(fridge: Fridge) -> Bool {
  claim result == (every line in fridge.lines { line.in_set == 0 })

  fridge.lines.all(line => line.in_set == 0)
}
