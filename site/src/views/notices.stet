// Every notice is raised through this file, which gives it its kind and says how long it lasts.
import widgets/toasts
import ../rules/fridge { Fridge }
import ../rules/refusal { Refusal }
import ../workbench

const brief = 5s
const lasting = 12s

pub fn tell(news: Str) { toasts.show(news, kind: :info, duration: brief) }

pub fn tell_undoable(news: Str) { tell("{news} Undo brings back what you had.") }

// Says why a button or a choice did nothing.
pub fn explain(refusal: Refusal) { toasts.show(refusal.reason, kind: :warning, duration: brief) }

// Says that the figures may not be for just what was asked, as when an entry wasn't used.
pub fn warn(message: Str) { toasts.show(message, kind: :warning, duration: lasting) }

pub fn report_error(message: Str) { toasts.show(message, kind: :error, duration: lasting) }

// Makes a change that a button asks for, or explains why it can't be made. Returns whether it was.
pub fn attempt(make_change: fn(edit Fridge) fails Refusal) -> ignorable Bool {
  workbench.change(make_change) catch refusal {
    explain(refusal)
    return false
  }

  true
}
