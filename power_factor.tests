test "a site that's exactly at the threshold pays nothing" {
  expect measure(4000, 3000) == 0.8
  expect excess(0.8, 4000, 3000) == 0
}

test "one var-hour more is an excess, and shows as a lower power factor" {
  expect measure(4000, 3000.001) == 0.799
  expect excess(0.8, 4000, 3000.001) == 0.001
}

test "a threshold of 0.95 allows about a third of a kvarh for each kWh" {
  expect excess(0.95, 100_000, 50_000) == 17_131.590  // 32,868.410 are allowed.
}

test "the ends of the scale" {
  expect excess(1, 100, 7) == 7
  expect excess(0, 0, 7) == 0
  expect excess(0.9, 0, 7) == 7
  expect excess(0.9, 0, 0) == 0
  expect measure(0, 7) == 0 and measure(7, 0) == 1 and measure(0, 0) is none
}

test "a month of the largest readings fits" {
  expect measure(30_720_000_000, 30_720_000_000) == 0.707
  expect excess(1, 30_720_000_000, 30_720_000_000) == 30_720_000_000
}

test "the power factor that's shown agrees with the penalty, and with trigonometry" (
  threshold: Factor,
  wh: u32,
  varh: u32,
) {
  (imported, reactive) = (Kwh.units(wh), Kvarh.units(varh))
  penalized = excess(threshold, imported, reactive)
  factor = measure(imported, reactive) else return
  expect (penalized > 0) == (factor < threshold)
  expect -1e-9 < F64(varh).atan2(F64(wh)).cos() - F64(factor) < 0.001 + 1e-9
  if threshold > 0 {
    expected = max(F64(varh) - F64(wh) * F64(threshold).acos().tan(), 0.0)
    expect -0.01 < F64(penalized.units) - expected < 1.01
  }
}
