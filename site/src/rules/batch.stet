// What's being counted: single lines of one kind, or whole sets.
import ./line { Line }

// A kind is known by its position among the refrigerator's lines.
pub type Batch = line(kind: Size) | set

// Returns how many lines of a kind there are in one batch.
pub fn Batch.lines_of(self, lines: [Line], kind: Size) -> Size {
  require kind < lines.size
  claim if self == :set { result == lines[kind].in_set }
  claim if self is :line(own) {
    result == (if own == kind { 1 } else { 0 })
  }

  match self {
    :line(own) => if own == kind { 1 } else { 0 }
    :set => lines[kind].in_set
  }
}
