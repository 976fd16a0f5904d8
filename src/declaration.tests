import ./samples

pub fn version_of(text: Str) -> Frozen<Type> { Frozen.of(parse(text)) }

fn read_back(text: Str) -> Text {
  written(parse(text) catch e { return e.message })
}

test "spaces don't matter" {
  expect read_back(` { id:uint64 ,buyer  was client was who : text="" , to:{ } } `)
    == `{id: uint64, buyer was client was who: text = "", to: {}}`
}

test "a default may hold commas, braces and quotes" {
  text = each(
    `{a: text = "x,}{\"é", b: bool = true}`,
    `{a: text = "\\", b: float32 = -1.5e3}`,
    `{a: {b: text, c: {d: text}} = {"b":"}","c":{"d":"{"}}, was was wasp: int8}`,
  )
  expect read_back(text) == text
}

expect read_back(`{a: {b: int8 = 1} = {}}`) == `{a: {b: int8 = 1} = {"b":1}}`

test "a default has to fit its field" {
  expect read_back(`{a: int8 = 128}`) == "bad default for a: doesn't fit int8"
  expect read_back(`{a: text = 1}`) == "bad default for a: expected text"
  expect read_back(`{a: {b: int8} = {}}`) == "bad default for a: b: is required"
  expect read_back(each(`{a: text = }`, `{a: text = "x}`, `{a: text = "\`)).contains("bad JSON")
}

test "a name means one field of its record" {
  expect read_back(each(`{a: bool, a: text}`, `{b was a: bool, a: text}`, `{a was a: bool}`))
    == "a is used twice in one record"
  expect read_back(`{a: {a: bool}}`) == `{a: {a: bool}}`
}

expect parse(
  each("", "text", `{`, `{a}`, `{a: int}`, `{a: bool,}`, `{a: bool b: bool}`, `{} x`, `{é: bool}`)
) fails ParseError { .. }

test "each limit is exact" {
  nested = List.filled_by(18, levels => `{a: `.repeat(levels) + "bool" + "}".repeat(levels))
  expect read_back(nested[16]) == nested[16]
  expect read_back(nested[17]) == "a version has at most 16 levels"

  fields = List.filled_by(500, i => "a{i} was b{i}: bool").join(", ")
  expect read_back("\{{fields}}") == "\{{fields}}"
  expect read_back("\{c: \{{fields}}}") == "a version has at most 1000 names"

  name = "n".repeat(64)
  expect read_back("\{{name}: bool}") == "\{{name}: bool}"
  expect read_back("\{{name}n: bool}") == "a name has at most 64 bytes"

  largest = `{a: text = "` + "x".repeat(65_536 - 14) + `"}`
  expect read_back(largest) == largest
  expect read_back(largest.replace("a:", "ab:")) == "a version has at most 65536 bytes"
}

test "a version reads back as it was declared" (sketches: List<samples.Sketch>) {
  text = samples.declared(samples.tidied(sketches))
  expect read_back(text) == text
}

test "a damaged version is refused, or is some other version" (
  sketches: List<samples.Sketch>,
  at: u8,
  damage: Text,
) {
  var text = samples.declared(samples.tidied(sketches))
  text.insert(Int(at) % text.size, damage)
  declared = parse(text) catch _ { return }
  expect parse(written(declared)) == declared
}
