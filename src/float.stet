// Decides whether a float has room for a JSON number. Few decimals are exactly a float, so the rule
// is that the nearest float is off by less than 1 in the number's last nonzero digit. A float32
// then has room for 0.1 and for 0.100000001, but not for 16777217 or 3.141592653589793.
import big { Nat }

// No float64 takes more digits than this to write exactly.
const max_digits = 767

// A positive number, `digits` times 10^`exponent`. The digits don't begin or end with 0.
data Scientific { digits: Text, exponent: Int }

pub fn fits_single(written: Str) -> Bool {
  nearest = written.to_f32() else return false
  keeps_digits(written, F64(nearest), if nearest.abs() >= F32.smallest_normal() { 6 } else { 0 })
}

pub fn fits_double(written: Str) -> Bool {
  nearest = written.to_float() else return false
  keeps_digits(written, nearest, if nearest.abs() >= F64.smallest_normal() { 15 } else { 0 })
}

// `safe_digits` is how many digits a float of this size always keeps, which spares the arithmetic.
fn keeps_digits(written: Str, nearest: F64, safe_digits: Int) -> Bool {
  if written.size <= safe_digits { return true }
  (mantissa, power) = written.cut(if written.has('E') { 'E' } else { 'e' })
  if nearest == 0.0 { return not mantissa.bytes.any(byte => byte is '1'..='9') }

  // The number is within a float's range, so its exponent is far inside an Int's.
  number = scientific(mantissa, (power else "0").to_int() else panic("an exponent fits an Int"))
  if number.digits.size <= safe_digits { return true }
  number.digits.size <= max_digits and is_within_last_digit(number, nearest.abs())
}

fn scientific(mantissa: Str, power: Int) -> Scientific {
  (whole, after_point) = mantissa.trim_prefix("-").cut('.')
  all_digits = whole + (after_point else "")
  leading_zeros = all_digits.skip(0, "0")
  digits = all_digits.trim_chars("0")
  Scientific { digits, exponent: power + whole.size - leading_zeros - digits.size }
}

// Compares the two exactly, by scaling both until they're integers.
fn is_within_last_digit(number: Scientific, nearest: F64) -> Bool {
  (fraction, binary_exponent) = nearest.frexp()
  significand = fraction.ldexp(53).to_int() else panic("a float has 53 bits")
  (tens, twos) = (number.exponent, binary_exponent - 53)

  ten = Nat.from_u64(10)
  last_digit = ten.pow(max(tens, 0)).shl(max(-twos, 0))
  exact = (Nat.parse_decimal(number.digits) else panic("they're digits")).mul(last_digit)
  rounded = Nat.from_u64(u64(significand)).mul(ten.pow(max(-tens, 0))).shl(max(twos, 0))
  exact.compare(rounded.add(last_digit)) < 0 and rounded.compare(exact.add(last_digit)) < 0
}
