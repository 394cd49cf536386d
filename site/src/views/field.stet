// A field for one of the refrigerator's values.
import widgets/toasts
import ../rules/fridge { Fridge }
import ../rules/refusal { Refusal }
import ../workbench

// `enter` puts what was typed in the refrigerator. If it refuses, the field goes back to `text` and
// says why, so the figures on the page are always those of the values that it shows. A screen
// reader hears `label` with `of`, as in "Temperature of Still".
pub view Field(
  label: Str,
  of: Str,
  text: Text,
  enter: pure fn(edit Fridge, Str) fails Refusal,
  ...input,
) {
  var problem: Text? = none

  task forget_problem {
    restart on text, of

    @problem = none
  }

  fn submit(typed: Str) {
    @problem = none
    workbench.change(fridge => enter(edit fridge, typed)) catch refusal {
      @problem = "“{typed}” wasn't used. {refusal.reason}"
    }
  }

  <label>
    <small>{label}</small>
    <input
      aria-label="{label} of {of}"
      autocomplete="off"
      spellcheck="false"
      value={text}
      on.change={submit(value)}
      ...
    />
  </label>
  if @problem is some(message) { <p class="problem" role="alert">{message}</p> }
}

// Makes a change that a button asks for, or says why it can't be made. Returns whether it was.
pub fn attempt(make_change: fn(edit Fridge) fails Refusal) -> ignorable Bool {
  workbench.change(make_change) catch refusal {
    toasts.show(refusal.reason, kind: :warning)
    return false
  }

  true
}
