fn wider_types(narrow: NumberType) -> Text {
  NumberType.all
    .filter(wide => wide != narrow and narrow.widens_to(wide))
    .map(t => t.name)
    .join(" ")
}

expect wider_types(:int8) == "int16 int32 int64 float32 float64"
expect wider_types(:int16) == "int32 int64 float32 float64"
expect wider_types(:int32) == "int64 float64"
expect wider_types(:int64) == ""
expect wider_types(:uint8) == "int16 int32 int64 uint16 uint32 uint64 float32 float64"
expect wider_types(:uint16) == "int32 int64 uint32 uint64 float32 float64"
expect wider_types(:uint32) == "int64 uint64 float64"
expect wider_types(:uint64) == ""
expect wider_types(:float32) == "float64"
expect wider_types(:float64) == ""

test "an integer type reads its whole range and nothing past it" {
  ranges: List<(NumberType, i128, i128)> = [
    (:int8, -128, 127),
    (:int16, -32_768, 32_767),
    (:int32, -2_147_483_648, 2_147_483_647),
    (:int64, -9_223_372_036_854_775_808, 9_223_372_036_854_775_807),
    (:uint8, 0, 255),
    (:uint16, 0, 65_535),
    (:uint32, 0, 4_294_967_295),
    (:uint64, 0, 18_446_744_073_709_551_615),
  ]
  for (number_type, low, high) in ranges {
    for n in [low, high] { expect number_type.read("{n}") == some(:whole(n)) }
    for n in [low - 1, high + 1] { expect number_type.read("{n}") is none }
  }
}

expect NumberType.int64.read(each("1.5", "1.0", "1e2", "9999999999999999999999999999999999999999"))
  is none

expect each(NumberType.int8, :uint8, :uint64).read("-0") == some(:whole(0))

expect NumberType.float32.read("16777217") is none
expect NumberType.float64.read("16777217") is not none

test "what a type reads, each wider type reads too, with the same digits" (digits: Int, power: i8) {
  for written in ["{digits}", "{digits}e{power}"] {
    for narrow in NumberType.all {
      var out = ""
      (narrow.read(written) else continue).write(edit out)
      expect out == written
      for wide in NumberType.all {
        expect not narrow.widens_to(wide) or wide.read(out) is not none
      }
    }
  }
}
