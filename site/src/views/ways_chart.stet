// Every way of placing the attenuators, as a point of noise against extra lines or sets.
import ../rules/ways { Comparison, Way }
import ../workbench
import ./axis { Axis, Grid }
import ./words

// Ways that overload a plate stand in a column of their own, to the left of the axis.
const overloaded_x = 60.0

// The table under the chart has the same ways, for the keyboard and for screen readers.
pub view WaysChart(comparison: Comparison, on.pick: Way) {
  most =
    comparison.ways.filter(way => way.headroom is :fits(..)).map(way => way.rank()).max() else 0
  x = axis.linear(F64(most), 76.0, 500.0)
  y = axis.logarithmic(comparison.ways.map(way => way.noise), 206.0, 26.0)
  best = comparison.best()
  present = comparison.present()
  noun = words.noun(workbench.batch)

  <svg
    class="ways-chart"
    viewBox="0 0 520 244"
    role="img"
    aria-label="Noise against extra {noun}s, for each way"
  >
    <Grid x={x} y={y} x_title="Extra {noun}s →" y_title="↑ Noise at the line's end, in photons"/>
    if comparison.ways.any(way => way.rank() < 0) {
      <text class="over" x="52" y="238">"× overloads a plate"</text>
    }
    for at, way in comparison.ways key at {
      <Mark way={way} x={across(way, x)} y={y.position(way.noise)} on.pick={on.pick(way)}/>
    }
    <polyline points={best.map(way => "{across(way, x)},{y.position(way.noise)}").join(" ")}/>
    for at, way in best key at {
      <Mark
        class="best"
        way={way}
        x={across(way, x)}
        y={y.position(way.noise)}
        on.pick={on.pick(way)}
      />
    }
    <g class="present" transform="translate({across(present, x)} {y.position(present.noise)})">
      <circle r="8"/>
      <text y="-12" text-anchor="middle">"Now"</text>
    </g>
  </svg>
}

view Mark(way: Way, x: F64, y: F64, on.pick, ...g) {
  <g
    class="mark"
    role="presentation"
    on.click={on.pick()}
    transform="translate({x} {y})"
    data-tip={words.way_summary(way, workbench.batch)}
    ...
  >
    if way.rank() < 0 { <path d="M-3-3 3 3M-3 3 3-3"/> } else { <circle r="3.5"/> }
  </g>
}

fn across(way: Way, x: Axis) -> F64 {
  match way.headroom {
    :overloaded(_) => overloaded_x
    :fits(batches, _) => x.position(F64(batches))
    :unlimited => x.to
  }
}
