// The refrigerator that's being worked on, and the figures that follow from it.
import storage
import extra/undo
import ./rules/batch { Batch }
import ./rules/conduction
import ./rules/example
import ./rules/extra_lines
import ./rules/fridge { Fridge }
import ./rules/loads
import ./rules/sets

var history = undo.History<Fridge>.new()

live saved = storage.slot("refrigerator", example.refrigerator(), on.outside_change: follow_other_tab())

// What this tab had, to compare with what another one saves.
var last_seen = @saved.value

// Things are known by their positions. This goes up whenever a position may have come to hold
// another thing, so that what was typed for the last one can be dropped.
pub var arrangement = 0

var chosen_kind: Size = 0
pub var wants_sets = false

pub live fridge = @saved.value

// The kind of line that's being worked on. The choice may outlast the line.
pub live kind: Size = min(@chosen_kind, @fridge.lines.size - 1)
pub live line = @fridge.lines[@kind]

// What the page is answering for. An empty set has no answer, so lines are counted meanwhile.
pub live batch: Batch = if @wants_sets and not sets.is_empty(@fridge) { :set } else { :line(@kind) }
pub live counts_sets = @batch == :set

pub live plate_loads = loads.of(@fridge)
pub live warnings = conduction.warnings(@fridge)

pub live headrooms =
  List.filled_by(@fridge.lines.size, each => extra_lines.of(@plate_loads, :line(each)))

pub live answer = extra_lines.of(@plate_loads, @batch)

pub live is_unreadable = @saved.is_unreadable
pub live can_undo = @history.can_undo()
pub live can_redo = @history.can_redo()

pub fn choose(position: Size) { @chosen_kind = position }
pub fn count_sets(is_wanted: Bool) { @wants_sets = is_wanted }

// An addition or a removal is noticed here. A change that replaces things has to call this.
pub fn note_rearranged() { @arrangement += 1 }

// Makes a change, saves it, and lets it be undone. One that fails leaves everything as it was.
pub fn change<E>(make_change: fn(edit Fridge) fails E) fails E {
  claim if fails { commit never called } except [make_change]

  var changed = copy @fridge
  make_change(edit changed)
  commit(@fridge, changed)
}

// The views' claims about what a handler may change are claims about this call.
fn commit(present: Fridge, changed: Fridge) {
  if changed == present { return }
  @history.record(present)
  if changed.labels().size != present.labels().size { note_rearranged() }
  save(changed)
}

fn save(fridge: Fridge) {
  @last_seen = fridge
  @saved.set(fridge)
}

// Undo would erase the other tab's work, so the history ends.
fn follow_other_tab() {
  @history.clear()
  if @fridge.labels() != @last_seen.labels() { note_rearranged() }
  @last_seen = @fridge
}

pub fn undo() {
  var earlier = copy @fridge
  if @history.undo(edit earlier) { restore(earlier) }
}

pub fn redo() {
  var later = copy @fridge
  if @history.redo(edit later) { restore(later) }
}

fn restore(fridge: Fridge) {
  note_rearranged()
  save(fridge)
}
