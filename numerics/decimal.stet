// Numbers as a report shows them, with a fixed count of decimals.

pub type Places = Int where 0 <= it <= 12

// Every whole number up to this is a float.
const max_whole = 9007199254740992.0

// Returns the float that typing the nearest number with that many decimals gives, and never -0.
// `round_to` won't do, since its product's rounding can pick the wrong neighbor.
pub fn round(x: F64, places: Places) -> F64 {
  scale = F64(10).powi(places)
  scaled = x * scale

  // Floats this large are further apart than the decimals, so each is what its own decimal gives.
  if scaled.abs() >= max_whole { return x }

  // The product may only look like a tie because it was rounded.
  lost = x.mul_add(scale, -scaled)
  is_false_tie = lost != 0.0 and (scaled - scaled.round()).abs() == 0.5
  whole = (if is_false_tie { scaled + F64(0.5).copysign(lost) } else { scaled }).round()

  // Both sides are exact, so dividing rounds just once, as reading the digits would.
  if whole == 0.0 { 0.0 } else { whole / scale }
}
