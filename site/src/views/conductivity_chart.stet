// A material's conductivity against temperature, with any extension that's being used.
import ../rules/cable { Material }
import ../rules/conductivity { Kelvin, PowerLaw }
import ./axis { Axis, Grid }

data Spot { kelvin: F64, conductivity: F64 }

// `span` has the coldest and warmest temperatures that the material's warning is about, if it has
// one. Both axes are logarithmic, so the straight lines are just what's integrated.
pub view ConductivityChart(material: Material, span: (Kelvin, Kelvin)?) {
  tabled = material.table.points.map(point => Spot {
    kelvin: point.kelvin,
    conductivity: point.conductivity,
  })

  guessed = span.map(((cold, warm)) => extensions(material, cold, warm)) else []
  all = tabled + guessed.flat_map(spots => spots)
  x = axis.logarithmic(all.map(spot => spot.kelvin), 54.0, 500.0)
  y = axis.logarithmic(all.map(spot => spot.conductivity), 206.0, 26.0)

  <svg
    viewBox="0 0 520 244"
    role="img"
    aria-label="Conductivity of {material.name} against temperature"
  >
    <Grid x={x} y={y} x_title="Temperature, K →" y_title="↑ Conductivity, W/m·K"/>
    <polyline class="tabled" points={path(tabled, x, y)}/>
    for at, spots in guessed key at { <polyline class="guess" points={path(spots, x, y)}/> }
    for at, spot in tabled key at {
      <circle
        cx={x.position(spot.kelvin)}
        cy={y.position(spot.conductivity)}
        r="3"
        data-tip="{spot.conductivity} W/m·K at {spot.kelvin} K"
      />
    }
    if not guessed.is_empty() {
      <text x="54" y="238">"- - - Extended beyond the table"</text>
    }
  </svg>
}

fn extensions(material: Material, cold: Kelvin, warm: Kelvin) -> List<List<Spot>> {
  known = material.table
  var found = List<List<Spot>>()
  if cold < known.coldest() { found.push(along(known.below(), [cold, known.coldest()])) }
  if warm > known.warmest() { found.push(along(known.above(), [known.warmest(), warm])) }
  found
}

fn along(law: PowerLaw, kelvins: [F64]) -> List<Spot> {
  kelvins.map(kelvin => Spot { kelvin, conductivity: law.at(kelvin) })
}

fn path(spots: [Spot], x: Axis, y: Axis) -> Text {
  spots.map(spot => "{x.position(spot.kelvin)},{y.position(spot.conductivity)}").join(" ")
}
