// The controls that the forms share.
import icons { Icon }
import ../rules/fridge { Fridge }
import ../rules/refusal { Refusal }
import ../workbench
import ./notices

// `enter` puts what was typed in the refrigerator. If it refuses, the field goes back to `text` and
// says why, so the figures on the page are always those of the values that it shows. A screen
// reader hears `label` with `of`, as in "Temperature of Still".
//
// The browser's undo steps last as long as the <input>, and mustn't outlast the thing that they
// were typed for. So a form that shows whichever thing is chosen gives its fields that choice as a
// key.
pub view Field(
  label: Str,
  of: Str,
  text: Text,
  enter: fn(edit Fridge, Str) fails Refusal,
  ...input,
) {
  var problem: Text? = none

  task forget_problem {
    restart on text, of, workbench.arrangement

    @problem = none
  }

  fn submit(typed: Str) {
    @problem = none
    workbench.change(fridge => put_typed(edit fridge, typed, enter)) catch refusal {
      @problem = "“{typed}” wasn't used. {refusal.reason}"
    }
  }

  // The click that leaves a field may also take it off the page, along with the reason under it.
  fn repeat_problem() {
    if @problem is some(message) { notices.warn("{label} of {of}: {message}") }
  }

  <label>
    <small>{label}</small>
    <input
      key={workbench.arrangement}
      aria-label="{label} of {of}"
      autocomplete="off"
      spellcheck="false"
      value={text}
      on.change={submit(value)}
      on.blur={repeat_problem()}
      ...
    />
  </label>
  if @problem is some(message) { <p class="problem" role="alert">{message}</p> }
}

// A proof can't see into a view's `enter`, so the page's claims name this call as an exception.
fn put_typed(edit fridge: Fridge, typed: Str, enter: fn(edit Fridge, Str) fails Refusal) {
  enter(edit fridge, typed)
}

// A choice among named things, each of which is known by its position.
pub view Choice(label: Str, of: Str, names: [Text], chosen: Size, on.choose: Size) {
  <label>
    <small>{label}</small>
    <select aria-label="{label} for {of}" value={chosen} on.change={on.choose(value)}>
      for at, name in names key at { <option value={at}>{name}</option> }
    </select>
  </label>
}

// Picks which cable or material is being edited, and has the buttons that copy and remove it.
pub view Shelf(noun: Str, names: [Text], chosen: Size, on.choose: Size, on.duplicate, on.remove) {
  <div class="shelf">
    <select aria-label="The {noun} to edit" value={chosen} on.change={on.choose(value)}>
      for at, name in names key at { <option value={at}>{name}</option> }
    </select>
    <button class="small" on.click={on.duplicate()}>
      <Icon name={icons.copy_plus}/>"Copy as a new {noun}"
    </button>
    <RemoveButton name={names[chosen]} on.remove={on.remove()}/>
  </div>
}

// Rows are known by their positions, so the second click of a double would remove the next one too.
pub view RemoveButton(name: Str, on.remove) {
  <button
    class="ghost icon small"
    aria-label="Remove {name}"
    data-tip="Remove {name}"
    on.click={if event.click_count < 2 { on.remove() }}
  >
    <Icon name={icons.trash_2}/>
  </button>
}
