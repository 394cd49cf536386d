// Says which conductivity tables are being extended. It can't be dismissed or folded away.
import icons { Icon }
import ../rules/conduction { Warning }
import ../rules/fridge { Fridge }
import ../rules/units { Unit }
import ../workbench
import ./words

pub view Warnings() {
  if workbench.warnings.is_empty() { return }

  <aside class="extensions" aria-label="Conductivity warning">
    <Icon name={icons.triangle_alert}/>
    <div>
      <strong>
        "Some of this heat is a guess, since conductivity is extended beyond its table."
      </strong>
      <ul>
        for extent, materials in by_extent(workbench.fridge, workbench.warnings) {
          <li>"{words.listed(materials)}, {extent}."</li>
        }
      </ul>
    </div>
  </aside>
}

// Materials that are extended equally far share a sentence.
fn by_extent(fridge: Fridge, warnings: [Warning]) -> Map<Text, List<Text>> {
  var groups = Map<Text, List<Text>>()
  for warning in warnings {
    groups.get_or_insert(extent_of(fridge, warning), [])
      .push(fridge.materials[warning.material].name)
  }

  groups
}

fn extent_of(fridge: Fridge, warning: Warning) -> Text {
  material = fridge.materials[warning.material]
  (cold, warm) = warning.span(fridge)
  var ends = List<Text>()
  if cold < material.table.coldest() { ends.push(step(material.table.coldest(), "down", cold)) }
  if warm > material.table.warmest() { ends.push(step(material.table.warmest(), "up", warm)) }
  words.listed(ends)
}

fn step(from: F64, direction: Str, to: F64) -> Text {
  "from {Unit.kelvin.exact(from)} {direction} to {Unit.kelvin.exact(to)}"
}
