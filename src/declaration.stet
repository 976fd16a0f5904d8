// The text in which a client declares its version, such as
//
//     {id: int64, buyer was client: text, to: {city: text, floor: int8 = 0}}
import scan { ParseError, Scanner }
import ./event
import ./number { NumberType }
import ./sizes { max_version_size }
import ./version { Field, Type, Value, fits, has_distinct_names, is_well_formed, max_levels }

// With a version's size, these bound the time that it takes to compare two versions.
const max_names = 1000  // in the whole version, counting former names
const max_name_size = 64

const name_bytes = ascii_set_where(c => c is 'a'..='z' | 'A'..='Z' | '0'..='9' | '_' | '-')

pub fn parse(text: Str) -> Type fails ParseError {
  claim if succeeds { is_well_formed(result, max_levels) }

  var input = scan.new(text)
  declared = parse_version(edit input)
  input.expect_end()
  declared
}

// Reads two versions, one after the other.
pub fn parse_pair(text: Str) -> (Type, Type) fails ParseError {
  var input = scan.new(text)
  first = parse_version(edit input)
  second = parse_version(edit input)
  input.expect_end()
  (first, second)
}

fn parse_version(edit input: Scanner) -> Type fails ParseError {
  _ = input.skip_to_token()
  start = input.offset()
  var name_count = 0
  input.expect_token("\{")
  declared = parse_record(edit input, edit name_count, 1)
  if input.offset() - start > max_version_size {
    fail input.error("a version has at most {max_version_size} bytes")
  }

  declared
}

// Reads what follows a record's opening brace.
fn parse_record(edit input: Scanner, edit name_count: Int, level: Int) -> Type fails ParseError {
  claim if succeeds { is_well_formed(result, max_levels - level + 1) }

  if level > max_levels {
    fail input.error("a version has at most {max_levels} levels")
  }

  var fields = List<Field>(), used_names = Set<Text>()
  if input.eat_token("}") { return :record(fields) }
  loop {
    invariant has_distinct_names(fields)
    invariant every field in fields {
      used_names.has(field.name) and is_well_formed(field.type, max_levels - level)
    }

    name = parse_name(edit input, edit used_names, edit name_count)
    var former_names = List<Text>()
    while input.eat_keyword("was", name_bytes) {
      invariant used_names.has(name) and every field in fields { used_names.has(field.name) }

      former_names.push(parse_name(edit input, edit used_names, edit name_count))
    }

    input.expect_token(":")
    field_type = if input.eat_token("\{") {
      // allow(may-not-terminate): the level goes up with each call, and stops at max_levels.
      parse_record(edit input, edit name_count, level + 1)
    } else {
      parse_simple_type(edit input)
    }

    default = parse_default(edit input, name, field_type)
    fields.push(Field.new(name, former_names, field_type, default))
    if input.eat_token("}") { return :record(fields) }
    if not input.eat_token(",") { fail input.error("expected ',' or '}'") }
  }
}

// A former name can't be used again in its record, or an older client couldn't tell which field it
// meant.
fn parse_name(edit input: Scanner, edit used_names: Set<Text>, edit name_count: Int) -> Text
    fails ParseError {
  claim if succeeds { used_names.has(result) and not (old used_names).has(result) }
  claim used_names.has_all(old used_names)

  name = input.eat_word(name_bytes)
  if name.is_empty() { fail input.error("expected a field's name") }
  if name.size > max_name_size { fail input.error("a name has at most {max_name_size} bytes") }
  if not used_names.add(name) { fail input.error("{name} is used twice in one record") }
  name_count += 1
  if name_count > max_names { fail input.error("a version has at most {max_names} names") }
  name
}

fn parse_simple_type(edit input: Scanner) -> Type fails ParseError {
  match input.eat_word(name_bytes) {
    "bool" => :boolean
    "text" => :text
    word => :number(NumberType.from_name(word) else {
      numbers = NumberType.all.map(number_type => number_type.name).join(", ")
      fail input.error("expected a record, bool, text or one of {numbers}")
    })
  }
}

fn parse_default(edit input: Scanner, name: Str, field_type: Type) -> Value? fails ParseError {
  claim if succeeds and result is some(value) { fits(value, field_type) }

  if not input.eat_token("=") { return none }
  source = eat_json(edit input)
  event.read(source, field_type) catch misfit {
    fail input.error("bad default for {name}: {misfit}")
  }
}

// Takes all up to the comma or brace that ends a field. The caller finds out whether that's JSON.
fn eat_json(edit input: Scanner) -> Str {
  start = input.offset()
  var open_braces = 0, is_in_string = false
  while input.peek() is some(next) {
    if not is_in_string and open_braces == 0 and next is ',' | '}' { break }
    _ = input.next()
    match next {
      '"' => is_in_string = not is_in_string
      '\\' if is_in_string => _ = input.next()
      '{' if not is_in_string => open_braces += 1
      '}' if not is_in_string => open_braces -= 1
      else => {}
    }
  }

  input.text_since(start)
}

// Returns a declaration of this type, on one line.
pub fn written(declared: Type) -> Text {
  :record(fields) = declared else return declared.kind()
  var parts = List<Text>()
  for field in fields {
    var part = field.name
    for name in field.former_names { part.add(" was {name}") }
    part.add(": {written(field.type)}")
    if field.default is some(value) { part.add(" = {event.written(value, field.type)}") }
    parts.push(part)
  }

  "\{{parts.join(", ")}}"
}
