// Reads and writes values as JSON, which is how events and defaults are written.
import json
import ./meaning { first_members, is_valid_at, json_of, last_named, says }
import ./version {
  Field, Type, Value, fits, has_distinct_names, is_well_formed, max_levels, path_within,
}

// Why some JSON isn't a value of its type. The path is empty if it's about the whole value.
pub data Misfit { path: Text = "", problem: Text }

pub Misfit is Shown {
  fn text(self) -> Text {
    if @path == "" { @problem } else { "{@path}: {@problem}" }
  }
}

// A field that's left out takes its default, and one that the type doesn't have is refused.
pub fn read(source: Str, expected: Type) -> Value fails Misfit {
  claim if succeeds { fits(result, expected) }

  // Nothing is invented, changed or moved to another field. Every declared version is well formed.
  spec text = json.without_bom(source)
  claim if is_well_formed(expected, max_levels) and succeeds {
    says(text, json.top_value_offset(text), result, expected)
  }

  // It takes every valid event, and no other.
  claim if is_well_formed(expected, max_levels) {
    succeeds
      == (json.is_valid_json_at_any_depth(text, json.max_size, 100, false)
        and not json.has_lone_surrogate(source)
        and is_valid_at(text, json.top_value_offset(text), expected))
  }

  // The parser reads 100 levels, which is more than a version has.
  proof version.allows_more_levels(expected, max_levels, 99)
  document = json.parse(source) catch e { fail Misfit { problem: "bad JSON: {e.reason}" } }

  // The parser would put U+FFFD in its place, which isn't what was sent.
  if json.has_lone_surrogate(source) { fail Misfit { problem: "bad JSON: half a surrogate pair" } }
  read_node(document.root(), expected)
}

// Whether the parser has read this node to a greater depth than the type has.
spec fn is_in_reach(node: json.Node, expected: Type) -> Bool {
  node.is_parsed_unless_too_deep()
    and node.depth_left() > 0
    and is_well_formed(expected, node.depth_left() - 1)
}

fn read_node(node: json.Node, expected: Type) -> Value fails Misfit {
  claim if succeeds { fits(result, expected) }
  claim if is_in_reach(node, expected) {
    succeeds == is_valid_at(node.document_text(), node.offset(), expected)
  }

  claim if is_in_reach(node, expected) and succeeds {
    says(node.document_text(), node.offset(), result, expected)
  }

  match (expected, node.value()) {
    (:boolean, :bool(truth)) => :boolean(truth)
    (:text, :text(text)) => :text(text)
    (:number(number_type), :number(written)) => {
      :number(number_type.read(written)
        else fail Misfit { problem: "doesn't fit {number_type.name}" })
    }
    (:record(fields), :object(members)) => read_record(by_name(members), fields)
    else => fail Misfit { problem: "expected {expected.kind()}" }
  }
}

fn by_name(members: json.Members) -> Map<Text, json.Node> {
  claim if members.is_parsed() { is_index_of(result, members, members.remaining_offsets()) }

  var nodes = Map<Text, json.Node>()
  for done, member in members.list() {
    invariant if members.is_parsed() {
      is_index_of(nodes, members, members.remaining_offsets()[..done])
    }

    nodes[member.name] = member.value
  }

  nodes
}

// Whether `nodes` has just the members whose names are at these offsets.
spec fn is_index_of(nodes: Map<Text, json.Node>, members: json.Members, names: [Int]) -> Bool {
  every name: Text {
    match nodes.get(name) {
      some(node) => last_named(members.document_text(), names, name) == some(node.offset())
        and node.document_text() == members.document_text()
        and node.is_parsed_unless_too_deep()
        and node.depth_left() == members.depth_left()
      none => last_named(members.document_text(), names, name) is none
    }
  }
}

fn read_record(take given: Map<Text, json.Node>, fields: [Field]) -> Value fails Misfit {
  claim if succeeds {
    result is :record(values)
      and values.size == fields.size
      and every i in 0..fields.size { fits(values[i], fields[i].type) }
  }

  spec all = old given
  spec is_readable = has_distinct_names(fields) and every field in fields {
    if all.get(field.name) is some(node) { is_in_reach(node, field.type) }
  }

  claim if is_readable and succeeds and result is :record(values) {
    every i in 0..fields.size { is_value_of(all.get(fields[i].name), fields[i], values[i]) }
  }

  claim if is_readable {
    succeeds
      == ((every field in fields { can_fill(all.get(field.name), field) }) and every name: Text {
        not all.has(name) or any field in fields { field.name == name }
      })
  }

  var values = List<Value>()
  for done, field in fields {
    invariant values.size == done and every i in 0..done { fits(values[i], fields[i].type) }
    invariant every name: Text {
      if any i in 0..done { fields[i].name == name } {
        given.get(name) is none
      } else {
        identical(given.get(name), all.get(name))
      }
    }

    invariant if is_readable {
      every i in 0..done {
        can_fill(all.get(fields[i].name), fields[i])
          and is_value_of(all.get(fields[i].name), fields[i], values[i])
      }
    }

    value = read_field(given.swap_remove(field.name), field) catch misfit {
      fail Misfit { ..misfit, path: path_within(field.name, misfit.path) }
    }

    values.push(value)
  }

  // The name is quoted because it could hold a line break.
  for name, _ in given {
    fail Misfit { problem: "{json.quote(name)} isn't a declared field" }
  }

  :record(values)
}

spec fn can_fill(given: json.Node?, field: Field) -> Bool {
  node = given else return field.default is not none
  is_valid_at(node.document_text(), node.offset(), field.type)
}

spec fn is_value_of(given: json.Node?, field: Field, value: Value) -> Bool {
  node = given else return field.default == some(value)
  says(node.document_text(), node.offset(), value, field.type)
}

fn read_field(given: json.Node?, field: Field) -> Value fails Misfit {
  claim if succeeds { fits(result, field.type) }
  claim if given is none or (given is some(node) and is_in_reach(node, field.type)) {
    succeeds == can_fill(given, field) and if succeeds { is_value_of(given, field, result) }
  }

  if given is some(node) { return read_node(node, field.type) }
  field.default else fail Misfit { problem: "is required" }
}

// Returns the value as one line of JSON, with every field in its declared order.
pub fn written(value: Value, its_type: Type) -> Text {
  proved require fits(value, its_type)
  claim result.bytes == json_of(value, its_type)

  var out = ""
  write(edit out, value, its_type)
  out
}

fn write(edit out: Text, value: Value, its_type: Type) {
  proved require fits(value, its_type)
  claim out.bytes == old out.bytes + json_of(value, its_type)

  match value {
    :boolean(truth) => out.add(if truth { "true" } else { "false" })
    :text(text) => json.quote_into(edit out, text)
    :number(number) => number.write(edit out)
    :record(values) => {
      :record(fields) = its_type else panic("only a record type fits a record")
      out.push('{')
      for i, field in fields {
        if i > 0 { out.push(',') }
        json.quote_into(edit out, field.name)
        out.push(':')
        write(edit out, values[i], field.type)
      }

      out.push('}')
    }
  }
}
