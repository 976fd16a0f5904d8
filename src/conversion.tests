import ./declaration { version_of }
import ./event
import ./model
import ./samples { Sketch }

fn conversion_of(writer: Str, reader: Str) -> Conversion {
  between(version_of(writer), version_of(reader))
}

// Returns a line for each field that's at fault.
fn faults(writer: Str, reader: Str) -> List<Text> {
  _ = conversion_of(writer, reader) catch Incompatible(incompatible) {
    return incompatible.mismatches.map(mismatch => "{mismatch}")
  }

  []
}

const missing = "the subscriber requires it, and the publisher doesn't have it"

test "a field that the writer lacks needs the reader's default" {
  expect faults(`{a: bool}`, `{b: bool = true}`) == []
  expect faults(`{a: bool}`, `{b: bool}`) == ["b: {missing}"]
  expect faults(`{}`, `{to: {floor: int8 = 0} = {}}`) == []
  expect faults(`{}`, `{to: {floor: int8 = 0}}`) == ["to: {missing}"]
}

test "a default doesn't excuse a field of the wrong type" {
  expect faults(`{a: int64}`, `{a: int32 = 0}`)
    == ["a: the publisher's int64 would be narrowed to int32"]
  expect faults(`{a: {}}`, `{a: text = ""}`)
    == ["a: the publisher sends record, and the subscriber reads text"]
}

test "either side may rename a field" {
  expect faults(`{client: text}`, `{buyer was client: text}`) == []
  expect faults(`{buyer was client: text}`, `{client: text}`) == []
  expect faults(`{buyer was client: text}`, `{payer was who was client: text}`) == []
  expect faults(`{buyer: text}`, `{client: text}`) == ["client: {missing}"]
}

test "two fields that could be the reader's are refused, unless one has its current name" {
  expect faults(`{a: text, b: text}`, `{c was a was b: text = ""}`)
    == ["c: it could be the publisher's a or b"]
  expect faults(`{a: bool, c: text}`, `{c was a: text}`) == []
}

const fills_another = "one of the publisher's fields would fill this and another"

test "fields with one source are each at fault, whatever their types and defaults" {
  expect faults(`{x was y: int64}`, `{p was x: int8 = 0, id: bool, q was y: int64 = 0}`) == [
    "p (the publisher's x): {fills_another}",
    "id: {missing}",
    "q (the publisher's x): {fills_another}",
  ]
}

test "fields with one source are found in a nested record" {
  expect faults(`{to was dest: {city was town: text}}`, `{dest: {town: text, city: text}}`) == [
    "dest.town (the publisher's to.city): {fills_another}",
    "dest.city (the publisher's to.city): {fills_another}",
  ]
}

test "nothing is said of the fields inside records that have one source" {
  expect faults(`{to was dest: {city: text}}`, `{to: {city: text}, dest: {zip: text}}`)
    == ["to: {fills_another}", "dest (the publisher's to): {fills_another}"]
}

test "a field that could be either of two puts no other at fault" {
  expect faults(`{a was z: text, b: text}`, `{c was a was b: text, z: text}`)
    == ["c: it could be the publisher's a or b"]
}

test "every field at fault is named, by its path on each side" {
  expect faults(
    `{id: int64, ok: bool, address: {zip: int32, geo: {lat: float64}}}`,
    `{id: float64, ok: bool, to was address: {zip: text, geo: {lat: float32, lon: float32}}}`,
  )
    == [
      "id: the publisher's int64 would be narrowed to float64",
      "to.zip (the publisher's address.zip): the publisher sends int32, and the subscriber reads text",
      "to.geo.lat (the publisher's address.geo.lat): the publisher's float64 would be narrowed to float32",
      "to.geo.lon (the publisher's address.geo.lon): {missing}",
    ]
}

fn converted(writer: Str, reader: Str, source: Str) -> Text {
  conversion = conversion_of(writer, reader)
  sent = event.read(source, conversion.writer.value)
  event.written(conversion.convert(sent), conversion.reader.value)
}

test "fields are renamed, reordered, dropped, added and widened at any level" {
  expect converted(
    `{id: int32, client: text, secret: text, address: {zip: uint16, city: text}}`,
    `{to was address: {town was city: text, zip: float32, floor: int8 = -1}, buyer was client: text, id: int64}`,
    `{"id":-7,"client":"Ann","secret":"x","address":{"zip":65535,"city":"Oslo"}}`,
  ) == `{"to":{"town":"Oslo","zip":65535,"floor":-1},"buyer":"Ann","id":-7}`
}

expect converted(`{x: float32}`, `{x: float64}`, `{"x":0.1}`) == `{"x":0.1}`

test "a field that an event leaves out has the writer's default, and not the reader's" {
  expect converted(`{tip: int8 = 1}`, `{tip: int8 = 2}`, `{}`) == `{"tip":1}`
  expect converted(`{tip: int8 = 1}`, `{tip: int8}`, `{}`) == `{"tip":1}`
}

fn expect_same_as_model(writer: [Sketch], reader: [Sketch]) {
  (writer_text, reader_text) = (samples.declared(writer), samples.declared(reader))
  expected = model.delivery(writer, reader)
  paths = faults(writer_text, reader_text).map(line => copy line.cut(':').0.cut(' ').0)
  expect paths == expected.faulty_paths
  if paths.is_empty() {
    expect converted(writer_text, reader_text, model.event(writer)) == expected.event
  }
}

test "any two versions behave as the model does" (writer: List<Sketch>, reader: List<Sketch>) {
  expect_same_as_model(samples.tidied(writer), samples.tidied(reader))
}

// Two generated versions seldom agree on a nested record, so this tries all of a small world.
test "every pair of small nested records behaves as the model does" {
  var versions = List<List<Sketch>>()
  for (name, was) in [
    (samples.Name.a, List<samples.Name>()),
    (:b, []),
    (:b, [:a]),
    (:c, [:a, :b]),
  ] {
    for simple in [samples.Simple.uint8, :float32, :text] {
      for has_default in [false, true] {
        field = Sketch { name, was, shape: :simple(simple), has_default }
        inner = samples.tidied([
          field,
          Sketch { name: :a, was: [], shape: :simple(:uint8), has_default: true },
        ])
        versions.push([field])
        versions.push([Sketch { ..field, shape: :record(inner) }])
      }
    }
  }

  for writer in versions {
    for reader in versions { expect_same_as_model(writer, reader) }
  }
}

// Every way to share out three names among a record's fields, which all have this shape.
fn namings(shape: samples.Shape) -> List<List<Sketch>> {
  names = samples.Name.all
  var fields = List<Sketch>()
  for name in names {
    others = names.filter(other => other != name)
    for was in [List<samples.Name>(), [others[0]], [others[1]], others] {
      fields.push(Sketch { name, was, shape, has_default: true })
    }
  }

  var versions = List<List<Sketch>>()
  for first in fields {
    for second in fields {
      versions.push_unique(samples.tidied([first, second]))
      for third in fields { versions.push_unique(samples.tidied([first, second, third])) }
    }
  }

  versions
}

// Those names are given to texts, to the texts inside a nested record, and to nested records.
fn naming_worlds() -> List<List<List<Sketch>>> {
  flat = namings(:simple(:text))
  nested = flat.map(inner => List.filled(1, Sketch {
    name: :a,
    was: [],
    shape: :record(inner),
    has_default: false,
  }))

  [flat, nested, namings(:record(flat[0]))]
}

test "every pair of namings behaves as the model does" {
  world = naming_worlds()[each(0..3)]
  for writer in world {
    for reader in world { expect_same_as_model(writer, reader) }
  }
}

test "however fields are named, no text that was sent arrives twice" {
  world = naming_worlds()[each(0..3)]
  for writer in world {
    for reader in world {
      (writer_text, reader_text) = (samples.declared(writer), samples.declared(reader))
      if faults(writer_text, reader_text) != [] { continue }
      got = converted(writer_text, reader_text, model.event(writer))
      sent_texts = got.split('"').filter(text => text.starts_with("from "))
      expect sent_texts.all(text => got.count("\"{text}\"") == 1)
    }
  }
}

// This bounds the work that an event makes for each reader version, and its share of a backlog.
fn expect_no_longer_than_its_parts(writer: [Sketch], reader: [Sketch], source: Str) {
  (writer_text, reader_text) = (samples.declared(writer), samples.declared(reader))
  if faults(writer_text, reader_text) != [] { return }
  expect converted(writer_text, reader_text, source).size
    <= source.size + writer_text.size + reader_text.size
}

// Its texts are far longer than any of the versions.
fn long_event(writer: [Sketch]) -> Text {
  model.event(writer).replace("from", `\u0000`.repeat(200))
}

test "no pair of versions makes an event longer than itself and those versions" (
  writer: List<Sketch>,
  reader: List<Sketch>,
) {
  (writer_fields, reader_fields) = (samples.tidied(writer), samples.tidied(reader))
  expect_no_longer_than_its_parts(writer_fields, reader_fields, long_event(writer_fields))
  if writer_fields.all(field => field.has_default) {
    expect_no_longer_than_its_parts(writer_fields, reader_fields, `{}`)
  }
}

test "no naming of fields makes an event longer than itself and the two versions" {
  world = naming_worlds()[each(0..3)]
  for writer in world {
    for reader in world {
      expect_no_longer_than_its_parts(writer, reader, long_event(writer))
    }
  }
}
