// The chosen kind of line: its signal, its cables and its attenuators.
import icons { Icon }
import ../rules/attenuators
import ../rules/entries
import ../rules/line { Line }
import ../rules/line_edits
import ../rules/units { Unit }
import ../workbench
import ./field { Choice, Field, RemoveButton }
import ./notices { attempt }
import ./spread_form { SpreadForm }
import ./words

fn duplicate(kind: Size) {
  if attempt(fridge => line_edits.duplicate(edit fridge, kind)) {
    workbench.choose(workbench.fridge.lines.size - 1)
  }
}

pub view LinesForm() {
  (kind, line) = (workbench.kind, workbench.line)

  <div class="form">
    <div class="row">
      <p class="muted">"These are the " <b>{line.name}</b> " lines. Choose another kind above."</p>
      <button class="small end" on.click={duplicate(kind)}>
        <Icon name={icons.copy_plus}/>"Copy as a new kind"
      </button>
      <RemoveButton
        name={line.name}
        on.remove={attempt(fridge => line_edits.remove(edit fridge, kind))}
      />
    </div>
    <Basics key={kind} kind={kind} line={line}/>
    <p class="muted">
      "The signal is one line's average power at the top flange. Whatever gets past the attenuators heats the last plate. The frequency only sets the noise."
    </p>
    <Route kind={kind} line={line}/>
    <Attenuators key={kind} kind={kind} line={line}/>
  </div>
}

view Basics(kind: Size, line: Line) {
  <div class="fields">
    <Field
      label="Name"
      of={line.name}
      text={line.name}
      enter={(edit fridge, typed) => fridge.lines[kind].name = entries.name(typed)}
    />
    <Field
      label="Number fitted"
      of={line.name}
      text="{line.count}"
      inputmode="numeric"
      enter={(edit fridge, typed) => fridge.lines[kind].count = entries.count(typed)}
    />
    <Field
      label="Signal"
      of={line.name}
      text={line.signal.map(level => Unit.dbm.exact(level)) else ""}
      placeholder="None"
      enter={(edit fridge, typed) => fridge.lines[kind].signal = entries.level(typed)}
    />
    <Field
      label="Frequency"
      of={line.name}
      text={Unit.gigahertz.exact(line.frequency)}
      enter={
        (edit fridge, typed) => fridge.lines[kind].frequency =
          entries.frequency(typed, line.frequency)
      }
    />
  </div>
}

view Route(kind: Size, line: Line) {
  plates = workbench.fridge.plates.map(plate => Text(plate.name))

  <h3>"Route"</h3>
  <div class="fields wide-fields">
    for plate, cable in line.cables key plate {
      <Choice
        label="Cable to {plates[plate]}"
        of={line.name}
        names={workbench.fridge.cables.map(each => each.name)}
        chosen={cable}
        on.choose={workbench.change(fridge => fridge.lines[kind].cables[plate] = value)}
      />
    }
    <Choice
      label="Last plate"
      of={line.name}
      names={plates}
      chosen={line.reach() - 1}
      on.choose={workbench.change(
        fridge => fridge.lines[kind] = fridge.lines[kind].ending_at(value)
      )}
    />
  </div>
}

view Attenuators(kind: Size, line: Line) {
  <div class="row">
    <h3>"Attenuators, {words.decibels(attenuators.total(line.attenuators))} dB in all"</h3>
    <button
      class="small end"
      on.click={attempt(fridge => line_edits.add_attenuator(edit fridge.lines[kind]))}
    >
      <Icon name={icons.plus}/>"Add an attenuator"
    </button>
  </div>
  <SpreadForm/>
  for at, attenuator in line.attenuators key at {
    name = "attenuator {at + 1}"
    <div class="record">
      <div class="fields">
        <Field
          label="Size"
          of={name}
          text="{words.decibels(attenuator.decibels)} dB"
          enter={
            (edit fridge, typed) => fridge.lines[kind].attenuators[at].decibels =
              entries.rating(typed)
          }
        />
        <Choice
          label="Plate"
          of={name}
          names={workbench.fridge.plates[..line.reach()].map(plate => plate.name)}
          chosen={attenuator.plate}
          on.choose={workbench.change(fridge => _ = fridge.lines[kind].move_attenuator(at, value))}
        />
      </div>
      <div class="buttons">
        <RemoveButton
          name={name}
          on.remove={workbench.change(
            fridge => line_edits.remove_attenuator(edit fridge.lines[kind], at)
          )}
        />
      </div>
    </div>
  }
}
