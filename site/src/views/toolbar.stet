// The buttons that act on the whole refrigerator.
import icons { Icon }
import widgets/shortcuts { Command }
import ../workbench

pub type Step = undo | redo

pub const commands: List<Command<Step>> = [
  Command { id: :undo, label: "Undo", keys: "mod+z" },
  Command { id: :redo, label: "Redo", keys: "mod+shift+z" },
]

pub fn take_step(step: Step) {
  match step {
    :undo => workbench.undo()
    :redo => workbench.redo()
  }
}

pub view Toolbar() {
  <div class="row toolbar">
    <button class="ghost small" disabled={not workbench.can_undo} on.click={workbench.undo()}>
      <Icon name={icons.undo_2}/>"Undo"
    </button>
    <button class="ghost small" disabled={not workbench.can_redo} on.click={workbench.redo()}>
      <Icon name={icons.redo_2}/>"Redo"
    </button>
  </div>
}
