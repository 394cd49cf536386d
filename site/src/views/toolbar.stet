// The buttons that act on the whole refrigerator.
import browser
import icons { Icon }
import uploads
import widgets/shortcuts { Command }
import ../rules/example
import ../rules/fridge { Fridge }
import ../rules/fridge_file
import ../workbench
import ./notices

pub type Step = undo | redo

pub const commands: List<Command<Step>> = [
  Command { id: :undo, label: "Undo", keys: "mod+z" },
  Command { id: :redo, label: "Redo", keys: "mod+shift+z" },
]

pub fn take_step(step: Step) {
  match step {
    :undo => workbench.undo()
    :redo => workbench.redo()
  }
}

fn save_file() {
  Files.download(File([fridge_file.write(workbench.fridge)], "refrigerator.json"))
}

action open_file(file: File) {
  queue if running

  text = await Files.read_text(file) else ""
  opened = fridge_file.read(text) catch refusal {
    notices.report_error("That isn't a refrigerator that this page can read: {refusal.reason}")
    return
  }

  start_from(opened, "The file is open.")
}

fn start_from(other: Fridge, news: Str) {
  if other == workbench.fridge { return notices.tell("That's what you have already.") }
  workbench.start_from(other)
  notices.tell_undoable(news)
}

pub view Toolbar() {
  <div class="row toolbar">
    <button class="ghost small" disabled={not workbench.can_undo} on.click={workbench.undo()}>
      <Icon name={icons.undo_2}/><span class="word">"Undo"</span>
    </button>
    <button class="ghost small" disabled={not workbench.can_redo} on.click={workbench.redo()}>
      <Icon name={icons.redo_2}/><span class="word">"Redo"</span>
    </button>
    <uploads.FileButton
      class="ghost small"
      accept=".json"
      multiple={false}
      on.files={for file in value { open_file(file) }}
    >
      <Icon name={icons.folder_open}/>"Open"
    </uploads.FileButton>
    <button class="ghost small" on.click={save_file()}>
      <Icon name={icons.download}/>"Download"
    </button>
    <button
      class="ghost small"
      on.click={start_from(example.refrigerator(), "This is the example.")}
    >
      <Icon name={icons.rotate_ccw}/>"Reset"
    </button>
  </div>
}
