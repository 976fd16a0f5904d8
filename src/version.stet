// A version of a record, and the values that fit it.
import ./number { Number, NumberType }

pub const max_levels = 16

// A client's version is a record type. Two clients have the same version if their types are equal.
pub type Type = boolean | text | number(NumberType) | record(List<Field>)

// A record's values are in the order of its type's fields.
pub type Value = boolean(Bool) | text(Text) | number(Number) | record(List<Value>)

// A field without a default is required.
pub type Field {
  pub readonly name: Text,
  pub readonly former_names: List<Text>,
  pub readonly type: Type,
  pub readonly default: Value?,
}
  claim if @default is some(value) { fits(value, @type) }

pub spec fn fits(value: Value, expected: Type) -> Bool {
  match value {
    :boolean(_) => expected is :boolean
    :text(_) => expected is :text
    :number(number) => expected is :number(number_type) and number_type.holds(number)
    :record(values) => expected is :record(fields)
      and values.size == fields.size
      and every i in 0..values.size { fits(values[i], fields[i].type) }
  }
}

pub fn Field.new(
  name: Str,
  take former_names: List<Text>,
  take type: Type,
  take default: Value?,
) -> Field {
  proved require if default is some(value) { fits(value, type) }

  Field { name, former_names, type, default }
}

// The word for this type in a message.
pub fn Type.kind(self) -> Str {
  match self {
    :boolean => "bool"
    :text => "text"
    :number(number_type) => number_type.name
    :record(_) => "record"
  }
}

// Adds a field's name to the front of a path such as "address.zip", which may be empty.
pub fn path_within(name: Str, path: Str) -> Text {
  if path == "" { name } else { "{name}.{path}" }
}

// Whether records are nested at most `levels` deep, and none has two fields of one name.
pub spec fn is_well_formed(declared: Type, levels: Int) -> Bool {
  :record(fields) = declared else return true
  levels > 0
    and has_distinct_names(fields)
    and every field in fields { is_well_formed(field.type, levels - 1) }
}

pub spec fn has_distinct_names(fields: [Field]) -> Bool {
  every j in 0..fields.size {
    every i in 0..j { fields[i].name != fields[j].name }
  }
}

pub proof fn allows_more_levels(declared: Type, levels: Int, more: Int) {
  require levels <= more
  claim if is_well_formed(declared, levels) { is_well_formed(declared, more) }
}
