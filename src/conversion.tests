import ./declaration

fn conversion_of(writer: Str, reader: Str) -> Conversion {
  between(Frozen.of(declaration.parse(writer)), Frozen.of(declaration.parse(reader)))
}

// Returns a line for each field that's at fault.
fn faults(writer: Str, reader: Str) -> List<Text> {
  _ = conversion_of(writer, reader) catch Incompatible(incompatible) {
    return incompatible.mismatches.map(mismatch => "{mismatch}")
  }

  []
}

const missing = "the subscriber requires it, and the publisher doesn't have it"

test "a field that the writer lacks needs the reader's default" {
  expect faults(`{a: bool}`, `{b: bool = true}`) == []
  expect faults(`{a: bool}`, `{b: bool}`) == ["b: {missing}"]
  expect faults(`{}`, `{to: {floor: int8 = 0} = {}}`) == []
  expect faults(`{}`, `{to: {floor: int8 = 0}}`) == ["to: {missing}"]
}

test "a default doesn't excuse a field of the wrong type" {
  expect faults(`{a: int64}`, `{a: int32 = 0}`)
    == ["a: the publisher's int64 would be narrowed to int32"]
  expect faults(`{a: {}}`, `{a: text = ""}`)
    == ["a: the publisher sends record, and the subscriber reads text"]
}

test "either side may rename a field" {
  expect faults(`{client: text}`, `{buyer was client: text}`) == []
  expect faults(`{buyer was client: text}`, `{client: text}`) == []
  expect faults(`{buyer was client: text}`, `{payer was who was client: text}`) == []
  expect faults(`{buyer: text}`, `{client: text}`) == ["client: {missing}"]
}

test "two fields that could be the reader's are refused, unless one has its current name" {
  expect faults(`{a: text, b: text}`, `{c was a was b: text = ""}`)
    == ["c: it could be the publisher's a or b"]
  expect faults(`{a: bool, c: text}`, `{c was a: text}`) == []
}

test "every field at fault is named, by its path on each side" {
  expect faults(
    `{id: int64, ok: bool, address: {zip: int32, geo: {lat: float64}}}`,
    `{id: float64, ok: bool, to was address: {zip: text, geo: {lat: float32, lon: float32}}}`,
  )
    == [
      "id: the publisher's int64 would be narrowed to float64",
      "to.zip (the publisher's address.zip): the publisher sends int32, and the subscriber reads text",
      "to.geo.lat (the publisher's address.geo.lat): the publisher's float64 would be narrowed to float32",
      "to.geo.lon (the publisher's address.geo.lon): {missing}",
    ]
}
