// The refrigerator that's being worked on, and the figures that follow from it.
import page
import storage
import extra/undo
import ./rules/batch { Batch }
import ./rules/conduction
import ./rules/example
import ./rules/extra_lines
import ./rules/fridge { Fridge }
import ./rules/loads
import ./rules/sets

data Version { fridge: Fridge, material_ids: List<Text> }

var history = undo.History<Version>.new()

live saved =
  storage.slot("refrigerator", example.refrigerator(), on.outside_change: follow_other_tab())

// What this tab had, to compare with what another one saves.
var last_seen = @saved.value

// Things are known by their positions. This goes up whenever a position may have come to hold
// another thing, so that what was typed for the last one can be dropped.
pub var arrangement = 0

// Each material's id stays with it through any edit, Undo and Redo. They aren't saved.
pub var material_ids = @saved.value.materials.map(_ => page.uuid())

tested claim @material_ids.size == @fridge.materials.size

var chosen_kind: Size = 0
pub var wants_sets = false

pub live fridge = @saved.value

// The kind of line that's being worked on. The choice may outlast the line.
pub live kind: Size = min(@chosen_kind, @fridge.lines.size - 1)
pub live line = @fridge.lines[@kind]

// What the page is answering for. An empty set has no answer, so lines are counted meanwhile.
pub live batch: Batch = if @wants_sets and not sets.is_empty(@fridge) { :set } else { :line(@kind) }
pub live counts_sets = @batch == :set

pub live plate_loads = loads.of(@fridge)
pub live warnings = conduction.warnings(@fridge)

pub live headrooms =
  List.filled_by(@fridge.lines.size, each => extra_lines.of(@plate_loads, :line(each)))

pub live answer = extra_lines.of(@plate_loads, @batch)

pub live is_unreadable = @saved.is_unreadable
pub live can_undo = @history.can_undo()
pub live can_redo = @history.can_redo()

pub fn choose(position: Size) { @chosen_kind = position }
pub fn count_sets(is_wanted: Bool) { @wants_sets = is_wanted }

// An addition or a removal is noticed here. A change that replaces things has to call this.
pub fn note_rearranged() { @arrangement += 1 }

// Materials may look alike, so the change that adds or removes one has to say which.
pub fn note_material_added() { @material_ids.push(page.uuid()) }
pub fn note_material_removed(at: Size) { _ = @material_ids.remove(at) }

// A material of a refrigerator from elsewhere is one from `before` only if it has its name and
// place.
pub fn note_replaced(before: Fridge) {
  note_rearranged()
  @material_ids = List.filled_by(@fridge.materials.size, at => {
    is_same = before.materials.get(at)?.name == @fridge.materials[at].name
    if is_same { @material_ids[at] } else { page.uuid() }
  })
}

// Makes a change, saves it, and lets it be undone. One that fails leaves everything as it was.
pub fn change<E>(make_change: fn(edit Fridge) fails E) fails E {
  claim if fails { commit never called } except [make_change]

  var changed = copy @fridge
  make_change(edit changed)
  commit(@fridge, changed)
}

// The views' claims about what a handler may change are claims about this call.
fn commit(present: Fridge, changed: Fridge) {
  if changed == present { return }
  @history.record(Version { fridge: present, material_ids: @material_ids })
  if changed.labels().size != present.labels().size { note_rearranged() }
  save(changed)
}

fn save(fridge: Fridge) {
  @last_seen = fridge
  @saved.set(fridge)
}

// Undo would erase the other tab's work, so the history ends.
fn follow_other_tab() {
  @history.clear()
  if @fridge.labels() != @last_seen.labels() { note_replaced(@last_seen) }
  @last_seen = @fridge
}

pub fn undo() {
  var earlier = Version { fridge: @fridge, material_ids: @material_ids }
  if @history.undo(edit earlier) { restore(earlier) }
}

pub fn redo() {
  var later = Version { fridge: @fridge, material_ids: @material_ids }
  if @history.redo(edit later) { restore(later) }
}

fn restore(version: Version) {
  note_rearranged()
  @material_ids = version.material_ids
  save(version.fridge)
}
