fn order() -> Type {
  address = Type.record([
    Field.new("city", [], :text, none),
    Field.new("floor", [], :number(:int8), some(:number(:whole(0)))),
  ])
  :record([
    Field.new("id", ["number"], :number(:uint64), none),
    Field.new("paid", [], :boolean, some(:boolean(false))),
    Field.new("to", [], address, none),
  ])
}

fn read_back(source: Str) -> Text {
  value = read(source, order()) catch misfit { return "{misfit}" }
  written(value, order())
}

test "an event is written in its declared order, with its defaults" {
  expect read_back(` { "to": {"city": "Oslo"}, "id": 18446744073709551615 } `)
    == `{"id":18446744073709551615,"paid":false,"to":{"city":"Oslo","floor":0}}`
  expect read_back(`{"id":1,"paid":true,"to":{"floor":-3,"city":"a\n\"\u00e9"}}`)
    == `{"id":1,"paid":true,"to":{"city":"a\n\"é","floor":-3}}`
}

test "fields of one type are told apart by name, and none is taken to be zero" {
  point = Type.record(["x", "y"].map(name => Field.new(name, [], :number(:int8), none)))
  expect written(read(`{"y":2,"\u0078":1}`, point), point) == `{"x":1,"y":2}`
  expect read(`{"x":1}`, point) fails Misfit { path: "y", problem: "is required" }
}

test "a misfit names its field" {
  expect read_back(`{"id":1,"to":{}}`) == "to.city: is required"
  expect read_back(`{"id":-1,"to":{"city":""}}`) == "id: doesn't fit uint64"
  expect read_back(`{"id":1,"to":{"city":"","floor":128}}`) == "to.floor: doesn't fit int8"
  expect read_back(`{"id":"1","to":{"city":""}}`) == "id: expected uint64"
  expect read_back(`{"id":1,"paid":null,"to":{"city":""}}`) == "paid: expected bool"
  expect read_back(`{"id":1,"to":{"city":7}}`) == "to.city: expected text"
  expect read_back(`{"id":1,"to":[]}`) == "to: expected record"
  expect read_back(`{"id":1,"to":{"city":"","a\nb":1}}`) == `to: "a\nb" isn't a declared field`
  expect read_back(`{"number":1,"to":{"city":""}}`) == "id: is required"
  expect read_back("7") == "expected record"
}

test "JSON that's broken or could be read in two ways is refused" {
  source = each(
    "",
    `{"id":1,"to":{"city":""}} x`,
    `{"id":1,"id":2,"to":{"city":""}}`,
    `{"a\nb":1,"a\nb":2}`,
    `{"id":1,"to":{"city":"\ud83d"}}`,
  )
  expect read_back(source).starts_with("bad JSON: ")
  expect not read_back(source).has('\n')
}

expect read_back(`{"id":` + "[".repeat(10_000) + "]".repeat(10_000) + "}") == "id: expected uint64"

test "any text is written on one line, and reads back" (text: Text) {
  line = written(:text(text), :text)
  expect not line.has('\n') and not line.has('\r')
  expect read(line, :text) == :text(text)
}

test "no character is written at greater length than it can be sent" {
  for code in 0..0x11_0000 {
    character = Char.of(u32(code)) else continue
    for source in ["\"{character}\"", "\"\\{character}\"", "\"\\u{code.hex(4)}\""] {
      value = read(source, :text) catch _ { continue }
      expect written(value, :text).size <= source.size
    }
  }
}
