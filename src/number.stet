// The types of numbers, what each one holds, and which can stand in for which.
import ./float

pub type Precision = whole | single | double

// `low` and `high` bound the run of integers that a type holds exactly.
pub table NumberType | precision: Precision | low: i128  | high: i128 {
  int8               | :whole               | -(1 << 7)  | (1 << 7) - 1
  int16              | :whole               | -(1 << 15) | (1 << 15) - 1
  int32              | :whole               | -(1 << 31) | (1 << 31) - 1
  int64              | :whole               | -(1 << 63) | (1 << 63) - 1
  uint8              | :whole               | 0          | (1 << 8) - 1
  uint16             | :whole               | 0          | (1 << 16) - 1
  uint32             | :whole               | 0          | (1 << 32) - 1
  uint64             | :whole               | 0          | (1 << 64) - 1
  float32            | :single              | -(1 << 24) | 1 << 24
  float64            | :double              | -(1 << 53) | 1 << 53
}

// A float keeps the digits that it was written with, so passing it on can't change it.
pub type Number = whole(i128) | single(Text) | double(Text)

pub fn NumberType.holds(self, number: Number) -> Bool {
  match number {
    :whole(n) => @low <= n <= @high
    :single(_) => @precision != :whole
    :double(_) => @precision == :double
  }
}

pub fn NumberType.widens_to(self, wider: NumberType) -> Bool {
  // Nothing is narrowed, and no safe widening is turned down.
  claim result == every number: Number {
    if @holds(number) { wider.holds(number) }
  }

  // A type that misses any of this one's numbers misses an end of its range, or a kind of float.
  prove @holds(:whole(@low)) and @holds(:whole(@high))
  prove @holds(:single("0")) == (@precision != :whole)   // Either float type holds this kind.
  prove @holds(:double("0")) == (@precision == :double)  // Only the wider one holds this kind.
  wider.low <= @low and @high <= wider.high and Int(@precision) <= Int(wider.precision)
}

// Whether this is the number that was written: the same integer, or a float with the same digits.
pub spec fn Number.is_written_as(self, written: [u8]) -> Bool {
  match self {
    :whole(n) => parsed_int(written) is some(meant) and n == meant
    :single(digits) | :double(digits) => digits.bytes == written
  }
}

// Reads a JSON number. Returns none if this type would have to wrap it or drop some of its digits.
pub fn NumberType.read(self, written: Str) -> Number? {
  claim if result is some(number) { @holds(number) and number.is_written_as(written) }

  // Every number that the type has room for is taken. JSON has no plus sign.
  claim (result is not none) == match @precision {
    :whole => not written.starts_with("+") and parsed_int(written) is some(n) and @low <= n <= @high
    :single => float.fits_single(written)
    :double => float.fits_double(written)
  }

  match @precision {
    :whole => {
      n = if written.starts_with("-") {
        i128(try written.to_int())
      } else {
        i128(try written.to_u64())
      }

      if @low <= n <= @high { :whole(n) } else { none }
    }
    :single => if float.fits_single(written) { :single(written) } else { none }
    :double => if float.fits_double(written) { :double(written) } else { none }
  }
}

pub spec fn Number.json(self) -> [u8] {
  claim @is_written_as(result) by {
    if self is :whole(n) { int_reads_back(n, 0) }
  }

  match self {
    :whole(n) => signed_decimal(n)
    :single(digits) | :double(digits) => digits.bytes
  }
}

pub fn Number.write(self, edit out: Text) {
  claim out.bytes == old out.bytes + @json()

  match self {
    :whole(n) => out.add("{n}")
    :single(written) | :double(written) => out.add(written)
  }
}
