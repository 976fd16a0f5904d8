// The rules for what a reader may be given, as definitions for claims. They call none of the code
// that matches fields or plans conversions, since they're what that code is proved against.
import ./number { Number }
import ./version { Field, Type, Value }

// Either side may be the one that renamed a field, and both may have.
pub spec fn share_a_name(a: Field, b: Field) -> Bool {
  a.name == b.name
    or a.former_names.has(b.name)
    or b.former_names.has(a.name)
    or any name in a.former_names { b.former_names.has(name) }
}

pub spec fn is_absent(offered: [Field], wanted: Field) -> Bool {
  every field in offered { not share_a_name(field, wanted) }
}

// Whether the writer's field `offered[at]` is the reader's field `wanted`. It has to be the first
// with the same current name, or else the only one that shares any name.
pub spec fn is_source(offered: [Field], at: Int, wanted: Field) -> Bool {
  if not (0 <= at < offered.size) { return false }
  if offered[at].name == wanted.name {
    return every i in 0..at { offered[i].name != wanted.name }
  }

  share_a_name(offered[at], wanted)
    and every i in 0..offered.size { i == at or not share_a_name(offered[i], wanted) }
}

// Whether `offered[at]` is the source of two or more of the reader's fields. The declarations can't
// then say which of them was meant.
pub spec fn fills_several(offered: [Field], at: Int, fields: [Field]) -> Bool {
  any j in 0..fields.size {
    any i in 0..j {
      is_source(offered, at, fields[i]) and is_source(offered, at, fields[j])
    }
  }
}

pub spec fn can_read(writer: Type, reader: Type) -> Bool {
  match reader {
    :boolean => writer is :boolean
    :text => writer is :text
    :number(wide) => writer is :number(narrow) and every number: Number {
      if narrow.holds(number) { wide.holds(number) }
    }
    :record(fields) => writer is :record(offered) and every wanted in fields {
      (is_absent(offered, wanted) and wanted.default is not none) or any at in 0..offered.size {
        is_source(offered, at, wanted)
          and not fills_several(offered, at, fields)
          and can_read(offered[at].type, wanted.type)
      }
    }
  }
}

// Whether `got` is what the reader should be handed for `sent`. Each value is the writer's own,
// unchanged, or else the reader's default for a field that the writer doesn't have.
pub spec fn is_faithful(sent: Value, writer: Type, got: Value, reader: Type) -> Bool {
  :record(fields) = reader else return got == sent
  :record(offered) = writer else return false
  :record(sent_values) = sent else return false
  :record(got_values) = got else return false
  if sent_values.size != offered.size or got_values.size != fields.size { return false }
  every i in 0..fields.size {
    (is_absent(offered, fields[i]) and fields[i].default == some(got_values[i]))
      or any at in 0..offered.size {
        is_source(offered, at, fields[i])
          and is_faithful(sent_values[at], offered[at].type, got_values[i], fields[i].type)
      }
  }
}

// How many fields, at any level, hold this boolean, text or number.
pub spec fn copies(simple: Value, value: Value) -> Int {
  claim result >= 0

  :record(values) = value else return Int(value == simple)
  values.sum(inner => copies(simple, inner))
}

// How many times it's in the defaults that a version declares.
pub spec fn copies_in_defaults(simple: Value, declared: Type) -> Int {
  claim result >= 0

  :record(fields) = declared else return 0
  fields.sum(field => copies_in_default(simple, field))
}

pub spec fn copies_in_default(simple: Value, field: Field) -> Int {
  claim result >= 0

  copies_in_defaults(simple, field.type)
    + if field.default is some(value) { copies(simple, value) } else { 0 }
}
