// Small generated versions, as text. They have few names, so that two of them often overlap.

pub type Name = a | b | c
pub type Simple = bool | text | uint8 | int32 | int64 | float32 | float64
pub type Shape = simple(Simple) | record(List<Sketch>)
pub data Sketch { name: Name, was: List<Name>, shape: Shape, has_default: Bool }

// Leaves out each use of a name after its first, and all below the third level, which gives a
// version that the broker accepts.
pub fn tidied(sketches: [Sketch], levels: Int = 3) -> List<Sketch> {
  var used = Set<Name>(), fields = List<Sketch>()
  for sketch in sketches {
    if levels == 0 or not used.add(sketch.name) { continue }
    var was = List<Name>()
    if sketch.was.first() is some(name) and used.add(name) { was.push(name) }
    if sketch.was.size == 2 and used.add(sketch.was[1]) { was.push(sketch.was[1]) }
    shape: Shape = if sketch.shape is :record(inner) {
      :record(tidied(inner, levels - 1))
    } else {
      sketch.shape
    }

    fields.push(Sketch { ..sketch, was, shape })
  }

  fields
}

pub fn declared(fields: [Sketch]) -> Text {
  parts = fields.map(field => {
    names = ([field.name] + field.was).map(name => name.name).join(" was ")
    field_type: Text = match field.shape {
      :simple(simple) => simple.name
      :record(inner) => declared(inner)
    }

    "{names}: {field_type}" + if field.has_default { " = {default_json(field.shape)}" } else { "" }
  })

  "\{{parts.join(", ")}}"
}

pub fn default_json(shape: Shape) -> Text {
  match shape {
    :simple(:bool) => "false"
    :simple(:text) => `"default"`
    :simple(_) => "0"
    :record(fields) => object(fields.map(field => (field.name, default_json(field.shape))))
  }
}

pub fn object(members: [(Name, Text)]) -> Text {
  "\{{members.map(((name, value)) => "\"{name.name}\":{value}").join(",")}}"
}
