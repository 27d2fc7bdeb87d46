test "a sound is at full loudness within a meter, and fades by 6 dB for each doubling" {
  expect [0, 1000, 2000, 4000, 10_000].map(length => attenuation(length, 0)) == [0, 0, 60, 120, 200]
  expect attenuation(2000, 25) == 310
}

type Far = Int where 1000 <= it <= 1_000_000_000

test "the table is the inverse square law, to the nearest tenth of a decibel" (length: Far) {
  exact = 200.0 * (F64(length) / 1000.0).log10()
  expect (F64(attenuation(length, 0)) - exact).abs() <= 0.5
}

test "hearing ends at 120 dB" {
  expect is_audible(attenuation(1000, 120)) and not is_audible(attenuation(1010, 120))
  expect is_audible(attenuation(1_000_000_000, 0)) and not is_audible(attenuation(2_000_000_000, 0))
}

test "corners and doors both muffle" {
  expect muffling(0, 0, 0) == 0.0 and muffling(5000, 5000, 0) == 0.0
  expect muffling(10_000, 5000, 0) == 0.25
  expect muffling(5000, 5000, 24) == 0.75
}

expect delay_ms(343_000) == 1000.0
