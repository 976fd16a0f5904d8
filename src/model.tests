// A plain model of what a subscriber gets. It works on sketches and text, and calls none of the
// broker's code.
import ./samples { Shape, Simple, Sketch, default_json, object }

// The event only counts if no path is faulty.
pub data Delivery { event: Text = "", faulty_paths: List<Text> = [] }

// An event of this version, in which each text says where it came from.
pub fn event(writer: [Sketch]) -> Text { sent_value(:record(writer), "") }

fn sent_value(shape: Shape, path: Str) -> Text {
  match shape {
    :simple(:bool) => "true"
    :simple(:text) => "\"from {path}\""
    :simple(:uint8) => "255"
    :simple(:int32) => "-2147483648"
    :simple(:int64) => "9007199254740993"
    :simple(:float32) => "0.1"
    :simple(:float64) => "1e300"
    :record(fields) => {
      object(fields.map(field => (field.name, sent_value(field.shape, "{path}.{field.name.name}"))))
    }
  }
}

table is_widening(sent: Simple, wanted: Simple) -> Bool {
  :uint8   | :int32 or :int64 or :float32 or :float64 => true
  :int32   | :int64 or :float64                       => true
  :float32 | :float64                                 => true
  _        | _                                        => false
}

// The writer's fields that the reader's could be. It's only matched if there's just one.
fn candidates(writer: [Sketch], wanted: Sketch) -> List<Sketch> {
  same_name = writer.filter(field => field.name == wanted.name)
  if not same_name.is_empty() { return same_name }
  names = [wanted.name] + wanted.was
  writer.filter(field => ([field.name] + field.was).any(name => names.has(name)))
}

// What this reader gets for `event(writer)`.
pub fn delivery(writer: [Sketch], reader: [Sketch], from: Str = "", to: Str = "") -> Delivery {
  var members = List<(samples.Name, Text)>(), faulty_paths = List<Text>()
  for wanted in reader {
    path = "{to}{wanted.name.name}"
    sources = candidates(writer, wanted)
    if sources.is_empty() and wanted.has_default {
      members.push((wanted.name, default_json(wanted.shape)))
      continue
    }

    [source] = sources else {
      faulty_paths.push(path)
      continue
    }

    if reader.count(field => candidates(writer, field) == sources) > 1 {
      faulty_paths.push(path)
      continue
    }

    source_path = "{from}.{source.name.name}"
    match (source.shape, wanted.shape) {
      (:simple(a), :simple(b)) if a == b or is_widening(a, b) => {
        members.push((wanted.name, sent_value(source.shape, source_path)))
      }
      (:record(a), :record(b)) => {
        inner = delivery(a, b, source_path, "{path}.")
        members.push((wanted.name, inner.event))
        faulty_paths.extend(inner.faulty_paths)
      }
      else => faulty_paths.push(path)
    }
  }

  Delivery { event: object(members), faulty_paths }
}
