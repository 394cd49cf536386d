// The plates' temperatures and capacities.
import icons { Icon }
import ../rules/entries
import ../rules/fridge { Plate }
import ../rules/plate_edits
import ../rules/units { Unit }
import ../workbench
import ./field { Field, RemoveButton }
import ./notices { attempt }

pub view PlatesForm() {
  <div class="form">
    <p class="muted">
      "Give each plate's cooling capacity at its temperature. A bare number keeps the unit that was there, or you can type another, such as mK or uW."
    </p>
    <div class="record">
      <div class="fields plate-fields">
        <strong class="caption">"Top flange"</strong>
        <Field
          label="Temperature"
          of="the top flange"
          text={Unit.kelvin.exact(workbench.fridge.top)}
          enter={
            (edit fridge, typed) => plate_edits.set_top(
              edit fridge,
              entries.kelvin(typed, fridge.top),
            )
          }
        />
      </div>
      <div class="buttons"><AddBelow name="the top flange" at={0}/></div>
    </div>
    for at, plate in workbench.fridge.plates key at {
      <div class="record">
        <PlateFields at={at} plate={plate}/>
        <div class="buttons">
          <AddBelow name={plate.name} at={at + 1}/>
          <RemoveButton
            name={plate.name}
            on.remove={attempt(fridge => plate_edits.remove(edit fridge, at))}
          />
        </div>
      </div>
    }
    <p class="muted">
      "Other load is heat that no line brings, such as radiation or an amplifier's. Cable length is from the plate above."
    </p>
    <p class="muted">
      "A new plate and the one below it each get half of the length that was there, which has to be at least 20 mm. A plate added below the last gets the same length as the last."
    </p>
    <p class="muted">
      "Removing a plate adds its length to that of the plate below, if there is one, up to 10,000 mm. Its attenuators move to the plate next to it."
    </p>
  </div>
}

view PlateFields(at: Size, plate: Plate) {
  <div class="fields plate-fields">
    <Field
      label="Name"
      of={plate.name}
      text={plate.name}
      enter={(edit fridge, typed) => fridge.plates[at].name = entries.name(typed)}
    />
    <Field
      label="Temperature"
      of={plate.name}
      text={Unit.kelvin.exact(plate.kelvin)}
      enter={
        (edit fridge, typed) => plate_edits.set_temperature(
          edit fridge,
          at,
          entries.kelvin(typed, plate.kelvin),
        )
      }
    />
    <Field
      label="Capacity"
      of={plate.name}
      text={Unit.watts.exact(plate.capacity)}
      enter={
        (edit fridge, typed) => fridge.plates[at].capacity = entries.capacity(typed, plate.capacity)
      }
    />
    <Field
      label="Other load"
      of={plate.name}
      text={Unit.watts.exact(plate.other_load)}
      enter={
        (edit fridge, typed) => fridge.plates[at].other_load =
          entries.other_load(typed, plate.other_load)
      }
    />
    <Field
      label="Cable length"
      of={plate.name}
      text={Unit.millimeters.exact(plate.length)}
      enter={(edit fridge, typed) => fridge.plates[at].length = entries.length(typed)}
    />
  </div>
}

view AddBelow(name: Str, at: Size) {
  <button
    class="ghost icon small"
    aria-label="Add a plate below {name}"
    data-tip="Add a plate below"
    on.click={attempt(fridge => plate_edits.insert(edit fridge, at))}
  >
    <Icon name={icons.plus}/>
  </button>
}
