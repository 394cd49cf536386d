// Whether a position still holds the same thing. Plates, kinds of line, attenuators, cables and
// materials are saved with no ids, and may look alike, so each is known only by its position. The
// page keeps three things beside them that mustn't pass to another, and each has its own answer
// here, since a mistake costs each something different:
//
// - A field's typing, its undo steps and its reason follow `arrangement`. They're cheap to lose and
//   harmful to misplace, so all of them go whenever any position may hold another thing.
// - A refused table follows `material_ids`. It's too long to type again, so it goes wherever its
//   material does, and comes back with it after Undo.
// - From plate follows `kind_ids`. It's only a choice, so it neither moves nor comes back. But it's
//   kept through Undo, Open and Reset, for as long as the kind at its position seems the same.
//
// None of this is saved.
import ./fridge { Fridge }
import ./line { Line }

pub type Id = Int

// How the refrigerator came to change, where comparing it with the last one can't tell.
pub type Origin =
  // An edit on this page. If it adds a material, that goes last.
  | edited
  | material_removed(at: Size)
  // There may be as many as before, even of the same sizes.
  | attenuators_replaced
  // Open or Reset.
  | replaced
  | other_tab
  // Undo or Redo, with the ids that the materials had then.
  | restored(material_ids: List<Id>)

// `arrangement` goes up whenever a position may have come to hold another thing. No id is given out
// twice.
pub type Identities {
  pub readonly arrangement: Int = 0,
  pub readonly material_ids: List<Id> = [],
  pub readonly kind_ids: List<Id> = [],
  last_seen: Fridge,
  next_id: Id = 0,
}

pub fn Identities.new(fridge: Fridge) -> Identities {
  var identities = Identities { last_seen: fridge }
  identities.material_ids = identities.filled_in(fridge.materials.map(_ => none))
  identities.kind_ids = identities.filled_in(fridge.lines.map(_ => none))
  identities
}

// This has to be told of each change in turn.
pub fn Identities.follow(edit self, take now: Fridge, origin: Origin) {
  if is_rearranged(@last_seen, now, origin) { @arrangement += 1 }
  @material_ids =
    @filled_in(List.filled_by(now.materials.size, at => @kept_material_id(now, origin, at)))
  @kind_ids = @filled_in(List.filled_by(now.lines.size, kind => @kept_kind_id(now, kind)))
  @last_seen = now
}

// Gives a new id to each thing that has kept none.
fn Identities.filled_in(edit self, kept: [Id?]) -> List<Id> {
  first = copy @next_id
  @next_id += kept.size
  List.filled_by(kept.size, at => kept[at] else (first + at))
}

fn is_rearranged(before: Fridge, now: Fridge, origin: Origin) -> Bool {
  match origin {
    // An edit that changes a name or a size leaves the same thing there.
    :edited => count_things(before) != count_things(now)

    // Another browser tab doesn't say what it did, so a new name or size may be another thing. A
    // change to any other figure shouldn't interrupt the typing here.
    :other_tab => labels(before) != labels(now)
    :material_removed(_) | :attenuators_replaced | :replaced | :restored(_) => true
  }
}

fn count_things(fridge: Fridge) -> Int {
  attenuators = fridge.lines.sum(line => line.attenuators.size)
  fridge.plates.size + fridge.lines.size + attenuators + fridge.cables.size + fridge.materials.size
}

// What a person knows each thing by, in order. That's its name, or an attenuator's size.
fn labels(fridge: Fridge) -> List<Text> {
  fridge.plates.map(plate => Text(plate.name))
    + fridge.lines.flat_map(
      line => [Text(line.name)] + line.attenuators.map(part => "{part.decibels}")
    )
    + fridge.cables.map(cable => Text(cable.name))
    + fridge.materials.map(material => Text(material.name))
}

// Returns the id of the material that's now at `at`, or none if it's a new one.
fn Identities.kept_material_id(self, now: Fridge, origin: Origin, at: Size) -> Id? {
  match origin {
    :edited | :attenuators_replaced => @material_ids.get(at)
    :material_removed(gone) => @material_ids[if at < gone { at } else { at + 1 }]
    :restored(ids) => ids[at]

    // A material from elsewhere is one that was here only if it has its name and its place.
    :replaced | :other_tab => {
      is_same = @last_seen.materials.get(at)?.name == now.materials[at].name
      if is_same { @material_ids[at] } else { none }
    }
  }
}

// Returns the id of the kind of line that's now at `kind`, or none if another was there. Two kinds
// may share a name. But no edit changes a name along with anything else, and adding or removing a
// kind changes no other.
fn Identities.kept_kind_id(self, now: Fridge, kind: Size) -> Id? {
  (was, line) = (try @last_seen.lines.get(kind), now.lines[kind])
  is_same = if @last_seen.lines.size != now.lines.size {
    was == line
  } else {
    was.name == line.name or Line { ..was, name: line.name } == line
  }

  if is_same { @kind_ids[kind] } else { none }
}
