// The editor of a material's conductivity table. Unlike a Field, it keeps text that it can't use,
// since a whole table is too much to type again.
import browser
import extra/code_view
import ../rules/cable_edits { has_new_table }
import ../rules/identities { Id }
import ../rules/table_text
import ../workbench
import ./notices
import ./words

data RefusedTable { text: Text, problem: Text }

// These outlast the editor, and aren't undone. Each is kept under its material's id.
var refused = Map<Id, RefusedTable>()

fn forget_refusal(id: Id) { _ = @refused.swap_remove(id) }

// An editor is for one material and one saved table, so another of either gets a new editor.
pub view TableEditor(at: Size) {
  (id, material) = (workbench.material_ids[at], workbench.fridge.materials[at])
  saved = table_text.write(material.table)

  <Editor key={(id, saved)} at={at} id={id} name={material.name} saved={saved}/>
}

// What the editor has until something is typed.
fn unedited_text(id: Id, saved: Str) -> Text { @refused.get(id)?.text else saved }

view Editor(at: Size, id: Id, name: Str, saved: Str) {
  live problem = @refused.get(id)?.problem
  var draft = unedited_text(id, saved)
  var field_key = 0

  // The text gets a new field, or Ctrl+Z would bring the last one back. The buttons aren't replaced
  // with it, so that the Tab key goes on from Use this table if the table hasn't changed.
  fn replace_draft(text: Str) {
    @draft = text
    @field_key += 1
  }

  // This follows Use this table, and leaving the editor.
  fn end_entry() {
    if @draft == unedited_text(id, saved) { return }
    take_or_refuse()
    if @problem is some(message) { notices.warn("The table of {name} wasn't used. {message}") }
  }

  fn take_or_refuse() {
    // A refused table changes nothing, and one that's taken changes only its own material's.
    claim before workbench.commit(was, now) {
      last table_text.read returned reading and has_new_table(was, now, at, reading.table)
    }

    // There's a notice if any line was skipped, and not otherwise.
    claim after table_text.read(_) returned reading {
      reading.skipped.is_empty() or notices.warn called
    }

    claim before notices.warn(_) {
      last table_text.read returned reading and not reading.skipped.is_empty()
    }

    reading = table_text.read(@draft) catch refusal {
      @refused[id] = RefusedTable {
        text: @draft,
        problem: "{refusal.reason} The figures still use the last table.",
      }

      return
    }

    forget_refusal(id)
    replace_draft(table_text.write(reading.table))
    workbench.change(fridge => fridge.materials[at].table = reading.table)
    if not reading.skipped.is_empty() {
      notices.warn(
        "The table of {name} was used, skipping {words.quoted(reading.skipped)}. Its numbers were taken as K and then W/m·K, whatever the heading says."
      )
    }
  }

  fn give_up() {
    forget_refusal(id)
    replace_draft(saved)
  }

  // While there's a way back, the buttons count as part of the editor, so that the text isn't taken
  // on the way to them.
  <div
    class="form editor"
    on.focusout={if @problem is none or not stays_in_editor(event.handle) { end_entry() }}
  >
    <code_view.CodeField key={@field_key} aria-label="Table of {name}" value={edit @draft}/>
    <button class="small" disabled={@draft == saved} on.click={end_entry()}>
      "Use this table"
    </button>
    if @problem is some(message) {
      <p class="problem" role="alert">{message}</p>
      <button class="small" on.click={give_up()}>"Go back to the last table"</button>
    }
  </div>
}

// presses.stet asks this too, since leaving the editor ends an entry just as leaving a field does.
pub fn is_in_editor(element: browser.Element) -> Bool { element.closest(".editor") is not none }

fn stays_in_editor(focusout: EventHandle) -> Bool {
  next = browser.event_of(focusout)?.as<browser.FocusEvent>()?.related_target?.as<browser.Element>()
  next is some(element) and is_in_editor(element)
}
