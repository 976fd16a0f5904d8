// Reads and writes values as JSON, which is how events and defaults are written.
import json
import ./version { Field, Type, Value, fits, path_within }

// Why some JSON isn't a value of its type. The path is empty if it's about the whole value.
pub data Misfit { path: Text = "", problem: Text }

pub Misfit is Shown {
  fn text(self) -> Text {
    if @path == "" { @problem } else { "{@path}: {@problem}" }
  }
}

// A field that's left out takes its default, and one that the type doesn't have is refused.
pub fn read(source: Str, expected: Type) -> Value fails Misfit {
  claim if succeeds { fits(result, expected) }

  document = json.parse(source) catch e { fail Misfit { problem: "bad JSON: {e.reason}" } }

  // The parser would put U+FFFD in its place, which isn't what was sent.
  if json.has_lone_surrogate(source) { fail Misfit { problem: "bad JSON: half a surrogate pair" } }
  read_node(document.root(), expected)
}

fn read_node(node: json.Node, expected: Type) -> Value fails Misfit {
  claim if succeeds { fits(result, expected) }

  match (expected, node.value()) {
    (:boolean, :bool(truth)) => :boolean(truth)
    (:text, :text(text)) => :text(text)
    (:number(number_type), :number(written)) => {
      :number(number_type.read(written)
        else fail Misfit { problem: "doesn't fit {number_type.name}" })
    }
    (:record(fields), :object(members)) => read_record(members, fields)
    else => fail Misfit { problem: "expected {expected.kind()}" }
  }
}

fn read_record(members: json.Members, fields: [Field]) -> Value fails Misfit {
  claim if succeeds {
    result is :record(values)
      and values.size == fields.size
      and every i in 0..fields.size { fits(values[i], fields[i].type) }
  }

  var unread = Map<Text, json.Node>(), values = List<Value>()
  for member in copy members { unread[member.name] = member.value }
  for field in fields {
    value = read_field(unread.swap_remove(field.name), field) catch misfit {
      fail Misfit { ..misfit, path: path_within(field.name, misfit.path) }
    }

    values.push(value)
  }

  // The name is quoted because it could hold a line break.
  for name, _ in unread {
    fail Misfit { problem: "{json.quote(name)} isn't a declared field" }
  }

  :record(values)
}

fn read_field(given: json.Node?, field: Field) -> Value fails Misfit {
  claim if succeeds { fits(result, field.type) }

  if given is some(node) { return read_node(node, field.type) }
  field.default else fail Misfit { problem: "is required" }
}

// Returns the value as one line of JSON, with every field in its declared order.
pub fn written(value: Value, its_type: Type) -> Text {
  proved require fits(value, its_type)

  var out = ""
  write(edit out, value, its_type)
  out
}

fn write(edit out: Text, value: Value, its_type: Type) {
  proved require fits(value, its_type)

  match value {
    :boolean(truth) => out.add(if truth { "true" } else { "false" })
    :text(text) => json.quote_into(edit out, text)
    :number(number) => number.write(edit out)
    :record(values) => {
      :record(fields) = its_type else panic("only a record type fits a record")
      out.push('{')
      for i, field in fields {
        if i > 0 { out.push(',') }
        json.quote_into(edit out, field.name)
        out.push(':')
        write(edit out, values[i], field.type)
      }

      out.push('}')
    }
  }
}
