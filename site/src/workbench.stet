// The refrigerator that's being worked on, its saving and its history, and the figures that follow
// from it. Every change is passed on to rules/identities.stet, which decides whether each position
// still holds the same thing.
import storage
import extra/undo
import ./rules/batch { Batch }
import ./rules/cable_edits
import ./rules/conduction
import ./rules/example
import ./rules/extra_lines
import ./rules/fridge { Fridge }
import ./rules/identities { Id, Identities, Origin }
import ./rules/line_edits
import ./rules/loads
import ./rules/sets

data Version { fridge: Fridge, material_ids: List<Id> }

var history = undo.History<Version>.new()

live saved =
  storage.slot("refrigerator", example.refrigerator(), on.outside_change: follow_other_tab())

var known = Identities(@saved.value)

pub live arrangement = @known.arrangement
pub live material_ids = @known.material_ids
pub live kind_ids = @known.kind_ids

tested claim @material_ids.size == @fridge.materials.size
tested claim @kind_ids.size == @fridge.lines.size

var chosen_kind: Size = 0
pub var wants_sets = false

pub live fridge = @saved.value

// The kind of line that's being worked on. The choice may outlast the line.
pub live kind: Size = min(@chosen_kind, @fridge.lines.size - 1)
pub live line = @fridge.lines[@kind]

// What the page is answering for. An empty set has no answer, so lines are counted meanwhile.
pub live batch: Batch = if @wants_sets and not sets.is_empty(@fridge) { :set } else { :line(@kind) }
pub live counts_sets = @batch == :set

pub live plate_loads = loads.of(@fridge)
pub live warnings = conduction.warnings(@fridge)

pub live headrooms =
  List.filled_by(@fridge.lines.size, each => extra_lines.of(@plate_loads, :line(each)))

pub live answer = extra_lines.of(@plate_loads, @batch)

pub live is_unreadable = @saved.is_unreadable
pub live can_undo = @history.can_undo()
pub live can_redo = @history.can_redo()

pub fn choose(position: Size) { @chosen_kind = position }
pub fn count_sets(is_wanted: Bool) { @wants_sets = is_wanted }

// Makes a change, saves it, and lets it be undone. One that fails leaves everything as it was.
pub fn change<E>(make_change: fn(edit Fridge) fails E) fails E { change_as(:edited, make_change) }

// These three changes each have an origin of their own, so they don't go through `change`.
pub fn remove_material(at: Size) {
  change_as(:material_removed(at), fridge => cable_edits.remove_material(edit fridge, at))
}

pub fn replace_attenuators_evenly(first: Size) {
  change_as(
    :attenuators_replaced,
    fridge => line_edits.replace_attenuators_evenly(edit fridge, @kind, first),
  )
}

pub fn start_from(other: Fridge) { change_as(:replaced, fridge => swap_in(edit fridge, other)) }

fn swap_in(edit fridge: Fridge, other: Fridge) { fridge = other }

fn change_as<E>(origin: Origin, make_change: fn(edit Fridge) fails E) fails E {
  claim if fails { commit never called } except [make_change]

  var changed = copy @fridge
  make_change(edit changed)
  commit(@fridge, changed)
  @known.follow(changed, origin)
}

// The views' claims about what a handler may change are claims about this call.
fn commit(present: Fridge, changed: Fridge) {
  if changed == present { return }
  @history.record(Version { fridge: present, material_ids: @material_ids })
  @saved.set(changed)
}

// Undo would erase the other tab's work, so the history ends.
fn follow_other_tab() {
  @history.clear()
  @known.follow(@fridge, :other_tab)
}

pub fn undo() {
  var earlier = Version { fridge: @fridge, material_ids: @material_ids }
  if @history.undo(edit earlier) { restore(earlier) }
}

pub fn redo() {
  var later = Version { fridge: @fridge, material_ids: @material_ids }
  if @history.redo(edit later) { restore(later) }
}

fn restore(version: Version) {
  @saved.set(version.fridge)
  @known.follow(version.fridge, :restored(version.material_ids))
}
