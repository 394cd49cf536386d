// A press on a button takes the focus, which ends the entry that was being typed. That can move the
// button before the release, or put a notice over it, and the click is lost. So such a press only
// takes the focus at its release, when the browser has settled which button was clicked. The entry
// still ends before that button hears of it.
import browser
import ./table_editor

data HeldPress { field: browser.Element, button: browser.Element }

var held: HeldPress? = none

pub fn begin(press: PointerEvent) {
  @held = from_field_to_button(press)
  if @held is not none { press.prevent_default() }
}

pub fn end() {
  press = @held else return
  @held = none
  press.button.focus(focus_visible: false, prevent_scroll: true)

  // An attenuator's handle can't take the focus, if it has been dragged to another plate.
  press.field.blur()
}

fn from_field_to_button(press: PointerEvent) -> HeldPress? {
  field = try document.active_element
  button = try browser.event_of(press.handle)?.target?.as<browser.Element>()?.closest("button")
  if press.button != 0 or field == button or not has_entry(field) { return none }
  HeldPress { field, button }
}

// A table's entry lasts while the focus is anywhere in its editor, even on one of its buttons.
fn has_entry(focused: browser.Element) -> Bool {
  focused.closest("input") is not none or table_editor.is_in_editor(focused)
}
