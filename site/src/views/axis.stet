// The axes of a chart.
import ../rules/units

// `low` and `high` are drawn at `from` and `to`. On a logarithmic axis they're powers of ten.
pub type Axis {
  low: F64,
  high: F64,
  step: F64,
  is_logarithmic: Bool,
  pub readonly from: F64,
  pub readonly to: F64,
}

pub data Tick { position: F64, key label: Text }

// Anything smaller is drawn as this, since zero has no logarithm.
const faintest = 1e-30

// Runs from 0 to a round number that's at least `most`, in whole steps.
pub fn linear(most: F64, from: F64, to: F64) -> Axis {
  reach = max(most, 4.0)
  power = 10.0.pow((reach / 4.0).log10().floor())
  step = power * ([1.0, 2.0, 5.0].first_where(each => each * power * 6.0 >= reach) else 10.0)
  Axis { low: 0.0, high: (reach / step).ceil() * step, step, is_logarithmic: false, from, to }
}

// Spans the whole decades that hold the values, of which there has to be at least one.
pub fn logarithmic(values: [F64], from: F64, to: F64) -> Axis {
  exponents = values.map(value => max(value, faintest).log10())
  low = (exponents.min() else panic("an axis needs a value")).floor()
  high = max((exponents.max() else low).ceil(), low + 1.0)
  Axis { low, high, step: ((high - low) / 7.0).ceil(), is_logarithmic: true, from, to }
}

pub fn Axis.position(self, value: F64) -> F64 {
  @place(if @is_logarithmic { max(value, faintest).log10() } else { value })
}

pub fn Axis.ticks(self) -> List<Tick> {
  count = ((@high - @low) / @step).floor().to_int_clamped(0, 20)
  List.filled_by(count + 1, at => {
    mark = @low + F64(at) * @step
    Tick {
      position: @place(mark),
      label: units.number(if @is_logarithmic { 10.0.pow(mark) } else { mark }),
    }
  })
}

fn Axis.place(self, mark: F64) -> F64 {
  (@from + (@to - @from) * (mark - @low) / (@high - @low)).round_to(1)
}

// The grid, the ticks and the titles of a chart, to go inside its <svg>.
pub view Grid(x: Axis, y: Axis, x_title: Str, y_title: Str) {
  <g class="axes">
    for tick in x.ticks() {
      <line x1={tick.position} x2={tick.position} y1={y.from} y2={y.to}/>
      <text class="x-tick" x={tick.position} y={y.from + 15.0} text-anchor="middle">
        {tick.label}
      </text>
    }
    for tick in y.ticks() {
      <line x1={x.from} x2={x.to} y1={tick.position} y2={tick.position}/>
      <text class="y-tick" x="46" y={tick.position + 4.0} text-anchor="end">{tick.label}</text>
    }
    <text class="title" x={x.to} y={y.from + 32.0} text-anchor="end">{x_title}</text>
    <text class="title" x="4" y={y.to - 12.0}>{y_title}</text>
  </g>
}

expect linear(572.0, 0.0, 60.0).ticks().map(tick => tick.label)
  == ["0", "100", "200", "300", "400", "500", "600"]

expect linear(0.0, 0.0, 100.0).position(1.0) == 25.0

expect logarithmic([0.02, 7.0], 300.0, 0.0).ticks().map(tick => tick.label)
  == ["0.01", "0.1", "1", "10"]

expect logarithmic([0.02, 7.0], 300.0, 0.0).position(0.1) == 200.0
expect logarithmic([0.0], 0.0, 1.0).position(0.0) == 0.0
