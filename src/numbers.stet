// Numbers as they're shown on the screen.
import printf

// Writes a number with just enough digits to show a difference of `resolution`.
pub fn rounded(number: F64, resolution: F64) -> Text {
  if not number.is_finite() { return "?" }
  if not (resolution > 0.0 and resolution.is_finite()) {
    return printf.format_double(number, 'g', 5)
  }

  // The nudge keeps a resolution such as 0.1 from being taken for slightly less.
  places = -exponent(resolution * 1.000001)
  if number.abs() < F64(10.0).powi(-places) / 2.0 { return "0" }
  if places <= 6 and number.abs() < 1e7 { return number.to_fixed(max(places, 0)) }
  printf.format_double(number, 'e', (exponent(number.abs()) + places).clamp(0, 16))
}

// Like `rounded`, but with at least 7 digits, and no zeros at the end.
pub fn in_full(number: F64, resolution: F64) -> Text {
  digits = exponent(number.abs()) - exponent(resolution) + 1
  printf.format_double(number, 'g', digits.clamp(7, 17))
}

// The smallest of 1, 2 or 5 times a power of ten that's at least `least`.
pub fn round_step(least: F64) -> F64 {
  power = F64(10.0).powi(exponent(least))
  for multiple in [1.0, 2.0, 5.0] {
    if multiple * power >= least { return multiple * power }
  }

  10.0 * power
}

fn exponent(positive: F64) -> Int { positive.log10().floor().to_int_clamped(-400, 400) }

expect rounded(1492.0372, 0.02) == "1492.04" and rounded(1492.0372, 0.1) == "1492.0"
expect rounded(1492.0372, 50.0) == "1492" and rounded(-0.001, 0.1) == "0"
expect rounded(1.23456e-9, 1e-11) == "1.23e-09" and rounded(-4.2e12, 1e11) == "-4.2e+12"
expect rounded(2.5, 0.0) == "2.5" and rounded(F64.infinity(), 1.0) == "?"
expect in_full(15798.0042, 1e-5) == "15798.0042" and in_full(1492.03721, 0.04) == "1492.037"
expect in_full(44.0, 0.044) == "44" and in_full(0.0, 0.0) == "0"
expect [0.7, 1.0, 13.0, 420.0].map(least => round_step(least)) == [1.0, 1.0, 20.0, 500.0]
