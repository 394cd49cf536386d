import ./helpers { is_close }

test "0 dBm is a milliwatt" {
  expect power(0.0) == 1_000_000_000_000 and power(-30.0) == 1_000_000_000
}

test "each attenuator takes its share of what reaches it" {
  expect dissipate(1_000_000, [20, 0, 10])
    == Dissipation { absorbed: [990_000, 0, 9000], leftover: 1000 }
  expect dissipate(1_000_000, [3]).absorbed == [498_813]
}

test "with no attenuators, the noise is that of the top" {
  // At 6 GHz, hf/k is 0.28795 K, so 300 K has 300/0.28795 − 1/2 photons.
  expect is_close(noise(6.0, 300.0, [4.0], [0]), 1041.33, within: 1e-5)
}

test "an attenuator replaces the noise from above with its own" {
  // 4 K has 13.397 photons and 20 mK next to none, so that's (10.413 + 0.99 × 13.397) / 10.
  expect is_close(noise(6.0, 300.0, [4.0, 0.02], [20, 10]), 2.3676, within: 1e-4)
}

test "a plate that's far too cold to glow adds no noise" {
  expect is_close(noise(100.0, 300.0, [0.0001], [10]), 6.2011, within: 1e-4)
}
