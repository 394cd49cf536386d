import ./helpers { is_close, table_of }

test "a constant conductivity integrates to itself times the span" {
  integral = table_of([(1.0, 5.0), (300.0, 5.0)]).integral(4.0, 50.0)
  expect is_close(integral.tabled, 230.0) and integral.extended == 0.0
}

test "each pair of points has its own power law" {
  // This is T² up to 2 K, and then 2T. So the integral is (8 − 1)/3 + (9 − 4).
  bent = table_of([(0.5, 0.25), (2.0, 4.0), (4.0, 8.0)])
  expect is_close(bent.integral(1.0, 3.0).tabled, 7.0 / 3.0 + 5.0)
}

test "a conductivity that falls as 1/T integrates to a logarithm" {
  expect is_close(table_of([(1.0, 8.0), (8.0, 1.0)]).integral(1.0, 2.0).tabled, 8.0 * 2.0.ln())
}

test "the ends of a table count as inside it" {
  linear = table_of([(1.0, 1.0), (4.0, 4.0)])
  expect linear.covers(1.0, 4.0)
  expect not linear.covers(0.999, 4.0) and not linear.covers(1.0, 4.001)
}

test "what lies beyond either end is counted apart" {
  integral = table_of([(2.0, 2.0), (4.0, 4.0)]).integral(1.0, 6.0)
  expect is_close(integral.tabled, 6.0) and is_close(integral.extended, 1.5 + 10.0)
}

test "a span that misses the table is all extended" {
  linear = table_of([(2.0, 2.0), (4.0, 4.0)])
  expect linear.integral(0.5, 1.0).tabled == 0.0 and linear.integral(5.0, 7.0).tabled == 0.0
  expect is_close(linear.integral(0.5, 1.0).extended, 0.375)
  expect is_close(linear.integral(5.0, 7.0).extended, 12.0)
}

test "an unlikely slope isn't followed beyond the table" {
  steep = table_of([(1.0, 1.0), (2.0, 1024.0)])
  expect is_close(steep.below().at(0.5), 0.125) and is_close(steep.above().at(4.0), 2048.0)
  falling = table_of([(1.0, 8.0), (2.0, 4.0)])
  expect is_close(falling.below().at(0.5), 8.0) and is_close(falling.above().at(4.0), 4.0)
}

test "points that are as close as two numbers can be still give an integral" {
  cliff = table_of([(1.9999999999999998, 1e-12), (2.0, 1e5), (3.0, 1e5)])
  expect is_close(cliff.integral(1.0, 3.0).tabled, 1e5)
}

test "a span can be integrated in two halves" (material: Table, ends: [Kelvin; 3]) {
  [cold, middle, warm] = ends.sorted_by(kelvin => kelvin.ordered_bits()) else return
  whole = material.integral(cold, warm)
  (lower, upper) = (material.integral(cold, middle), material.integral(middle, warm))
  expect is_close(lower.tabled + upper.tabled, whole.tabled, within: 1e-6)
  expect is_close(lower.extended + upper.extended, whole.extended, within: 1e-6)
}
