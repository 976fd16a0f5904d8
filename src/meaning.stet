// What an event's JSON says, as definitions for claims. They're about the text itself, where `at`
// is the offset of a value, and they call none of the code that reads records.
import json
import ./number { NumberType }
import ./version { Field, Type, Value }

// Where the value begins, if the object has a member with this name.
pub spec fn member_at(text: [u8], object: Int, name: Str) -> Int? {
  last_named(text, json.name_offsets(text, object), name)
}

// `names` has the offsets of members' names. The parser refuses an object that repeats one.
pub spec fn last_named(text: [u8], names: [Int], name: Str) -> Int? {
  last = names.last() else return none
  if json.text_at(text, last) == some(name.bytes) { return json.value_offset_of(text, last) }
  last_named(text, names[..names.size - 1], name)
}

// Whether `value` is what the text says. Each field has the value that's written under its own
// name, or its default if the text has no such name.
pub spec fn says(text: [u8], at: Int, value: Value, expected: Type) -> Bool {
  match value {
    :boolean(truth) => json.bool_at(text, at) == some(truth)
    :text(said) => json.text_at(text, at) == some(said.bytes)
    :number(number) => json.number_at(text, at) is some(written) and number.is_written_as(written)
    :record(values) => expected is :record(fields)
      and json.is_object_at(text, at)
      and values.size == fields.size
      and every i in 0..values.size {
        match member_at(text, at, fields[i].name) {
          some(inner) => says(text, inner, values[i], fields[i].type)
          none => fields[i].default == some(values[i])
        }
      }
  }
}

// Whether the text has the right kind of value everywhere, with every required field and no
// undeclared one, and only numbers that their types have room for.
pub spec fn is_valid_at(text: [u8], at: Int, expected: Type) -> Bool {
  match expected {
    :boolean => json.bool_at(text, at) is not none
    :text => json.text_at(text, at) is not none
    :number(number_type) =>
      json.number_at(text, at) is some(written) and has_room(number_type, written)
    :record(fields) => json.is_object_at(text, at)
      and (every field in fields {
        match member_at(text, at, field.name) {
          some(inner) => is_valid_at(text, inner, field.type)
          none => field.default is not none
        }
      })
      and every name: Text {
        member_at(text, at, name) is none or any field in fields { field.name == name }
      }
  }
}

// The claims on `NumberType.read` say which numbers these are.
spec fn has_room(number_type: NumberType, written: [u8]) -> Bool {
  written.size <= Size.max_items() and is_utf8(written) and number_type.read(written) is not none
}

// The JSON that stands for a value, with each field under its own name and in its declared order.
pub spec fn json_of(value: Value, its_type: Type) -> [u8] {
  match value {
    :boolean(truth) => if truth { "true".bytes } else { "false".bytes }
    :text(text) => json.quoted(text)
    :number(number) => number.json()
    :record(values) => {
      :record(fields) = its_type else return []
      ['{'] + first_members(values, fields, values.size) + ['}']
    }
  }
}

pub spec fn first_members(values: [Value], fields: [Field], count: Int) -> [u8] {
  if not (0 < count <= min(values.size, fields.size)) { return [] }
  last =
    json.quoted(fields[count - 1].name) + [':'] + json_of(values[count - 1], fields[count - 1].type)
  if count == 1 { last } else { first_members(values, fields, count - 1) + [','] + last }
}
