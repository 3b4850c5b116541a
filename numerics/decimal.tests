import random

// The slow way, which prints the digits and reads them back.
fn expect_as_typed(x: F64, places: Places) {
  typed = x.to_fixed(places).to_float() else panic("it's a number")
  expect round(x, places).bits() == (if typed == 0.0 { 0.0 } else { typed }).bits()
}

test "a number is rounded as its digits would be" (x: F64, places: Places) {
  if x.is_finite() { expect_as_typed(x, places) }
}

test "so is one near a tie, or with about as many digits as a float holds" (seed: u32) {
  var rng = random.new(seed)
  places = each(0..=12)
  for bits in 0..=56 {
    whole = (2.0 * rng.float() - 1.0).ldexp(bits).round()
    for part in [0.0, 0.5, rng.float()] {
      x = (whole + part) / F64(10).powi(places)
      expect_as_typed(x, places)
      expect round(round(x, places), places) == round(x, places)
    }
  }
}

expect round(2.675, 2) == 2.67 and round(0.015, 2) == 0.01 and round(1e308, 12) == 1e308
expect round(-0.002, 2).bits() == 0 and round(-0.0, 0).bits() == 0
