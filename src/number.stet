// Exact decimal numbers. Floats could put a value on the wrong side of an average that it equals,
// and a table may mix national budgets with rates that were exported to twenty places.
import big

// The most digits on each side of the decimal point.
const places = 40

// `units` is the number times 10^places.
pub data Number { units: big.Integer }

// Reads a plain number, such as -4.5 or 1.2e6. One with a comma or a unit isn't read, since what
// "1,234" means depends on who wrote it.
pub fn read(text: Str) -> Number? {
  (mantissa, exponent_text) = if text.has('E') { text.cut('E') } else { text.cut('e') }
  exponent = if exponent_text is some(written) { try written.to_int() } else { 0 }
  if not (-2 * places <= exponent <= 2 * places) { return none }

  after_minus = mantissa.strip_prefix("-") else mantissa.strip_prefix("−")
  (whole, after_point) = (after_minus else mantissa.trim_prefix("+")).cut('.')
  fraction = after_point else ""
  zeros = places + exponent - fraction.size
  if whole.size + fraction.size == 0 or zeros < 0 or whole.size + exponent > places { return none }

  magnitude = try big.Nat.parse_decimal("{whole}{fraction}{"0".repeat(zeros)}")
  Number { units: big.Integer.from_sign_and_magnitude(after_minus is not none, magnitude) }
}
