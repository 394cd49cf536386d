// The refrigerator that's being worked on, and the figures that follow from it.
import storage
import ./rules/conduction
import ./rules/example
import ./rules/headroom
import ./rules/loads

live saved = storage.slot("refrigerator", example.refrigerator())
var chosen_kind: Size = 0

pub live fridge = @saved.value

// The kind of line that the page is answering for. The choice may outlast the line.
pub live kind: Size = min(@chosen_kind, @fridge.lines.size - 1)
pub live line = @fridge.lines[@kind]

pub live plate_loads = loads.of(@fridge)
pub live warnings = conduction.warnings(@fridge)

pub live headrooms = List.filled_by(@fridge.lines.size, each => {
  headroom.of(@plate_loads.map(plate => plate.budget(each)))
})

pub live answer = @headrooms[@kind]

pub fn choose(position: Size) { @chosen_kind = position }
