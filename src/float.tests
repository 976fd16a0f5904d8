test "a float32 has room for the digits that it keeps" {
  expect fits_single(
    each(
      "0",
      "-0.0",
      "0e999999999999999999999",
      "0.1",
      "0.100000001",
      "0.10000000149011612",
      "1.50000000",
      "16777216",
      "-16777218",
      "3.1415927",
      "3.4028235e38",
      "1E-45",
      "0.000001234567e+2",
    )
  )
}

test "a float32 has no room for a number that it would change" {
  expect not fits_single(
    each(
      "16777217",
      "-16777217",
      "16777216.5",
      "3.141592653589793",
      "0.10000000001",
      "3.5e38",
      "1e-46",
      "1.23e-45",
      "1e-999999999999999999999",
      "1e999999999999999999999",
    )
  )
}

test "a float64 has room for the digits that it keeps" {
  expect fits_double(
    each(
      "0.1",
      "0.10000000000000001",
      "9007199254740992",
      "9223372036854775808",
      "5e-324",
      "4.9E-324",
      "1.7976931348623157e308",
      "123456789012345680000",
      "1.00000000000000000000e0000000000000000000001",
      "0.1000000000000000055511151231257827021181583404541015625",
    )
  )
}

test "a float64 has no room for a number that it would change" {
  expect not fits_double(
    each(
      "9007199254740993",
      "18446744073709551615",
      "0.1000000000000000000001",
      "1.8e308",
      "1e-400",
      "3.14159265358979323846",
    )
  )
  expect not fits_double("0." + "3".repeat(10_000))
}

test "every float64 fits as it's usually printed" (bits: u64) {
  x = F64.from_bits(bits)
  if x.is_finite() { expect fits_double("{x}") }
}

test "every float32 fits both types, printed at either precision" (bits: u32) {
  x = F32.from_bits(bits)
  if not x.is_finite() { return }
  for written in ["{x}", "{F64(x)}"] { expect fits_single(written) and fits_double(written) }
}

test "an integer that ends in 1 to 9 fits only if the float is exactly it" (n: Int) {
  if n % 10 == 0 { return }
  expect fits_single("{n}") == (F32(n).to_int() == n)
  expect fits_double("{n}") == (F64(n).to_int() == n)
}
