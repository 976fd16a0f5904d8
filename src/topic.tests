import ./declaration { version_of }
import ./model
import ./samples { Sketch }

const plenty = 1 << 30

fn Delivery.json(self) -> Text { @line.value.trim_prefix("event ").trim_suffix("\n") }

test "an event is converted once for each version, however it was spelled" {
  var topic = Topic()
  topic.add_subscriber(ClientId(1), version_of(`{id: int64}`))
  topic.add_publisher(ClientId(2), version_of(`{id: int32}`))
  topic.add_subscriber(ClientId(3), version_of(`{key was id: int32}`))
  topic.add_subscriber(ClientId(4), version_of(`{ id : int64 }`))
  expect topic.deliveries(ClientId(2), `{"id":7}`, plenty)
      .map(each => (each.subscribers, each.json()))
    == [([ClientId(1), ClientId(4)], `{"id":7}`), ([ClientId(3)], `{"key":7}`)]
}

test "a full topic takes more clients of the versions that it has" {
  var topic = Topic()
  for i in 0..32 {
    topic.add_subscriber(ClientId(i), version_of("\{a: int8 = {i}}"))
    topic.add_publisher(ClientId(100 + i), version_of("\{a: int8 = {i}}"))
  }

  expect topic.add_subscriber(ClientId(200), version_of(`{}`)) fails :too_many_versions
  expect topic.add_publisher(ClientId(201), version_of(`{}`)) fails :too_many_versions
  topic.add_subscriber(ClientId(202), version_of(`{a: int8 = 0}`))
  topic.add_publisher(ClientId(203), version_of(`{a: int8 = 0}`))
  topic.remove(ClientId(5))
  topic.add_subscriber(ClientId(204), version_of(`{}`))
}

test "versions that only waiting events have count toward the publishers' limit" {
  held =
    List.filled_by(31, i => Origin { tag: ClientId(i), version: version_of("\{a: int8 = {i}}") })
  var topic = Topic()
  topic.add_publisher(ClientId(100), version_of(`{a: int8 = 0}`), held)
  topic.add_publisher(ClientId(101), version_of(`{a: int8 = 31}`), held)
  expect topic.add_publisher(ClientId(102), version_of(`{}`), held) fails :too_many_versions
  topic.add_publisher(ClientId(103), version_of(`{a: int8 = 1}`), held)

  for id in [100, 101, 103] { topic.remove(ClientId(id)) }
  topic.add_subscriber(ClientId(104), version_of(`{a: bool}`))
  expect topic.add_publisher(ClientId(105), held[0].version, held) fails :conflict(_, _)
}

// Versions of one record, some of which can read each other.
fn lineage() -> List<List<Sketch>> {
  first = Sketch { name: :a, was: [], shape: :simple(:uint8), has_default: false }
  added = Sketch { name: :b, was: [], shape: :simple(:text), has_default: true }
  [
    [first],
    [first, added],
    [Sketch { ..first, name: :c, was: [:a], shape: :simple(:int32) }, added],
    [Sketch { ..first, shape: :simple(:int64) }, Sketch { ..added, has_default: false }],
  ]
}

type Generation = Int where 0 <= it < 4
type Step = publish(Generation) | subscribe(Generation) | leave(u8)
data Client { id: ClientId, is_publisher: Bool, fields: List<Sketch> }

fn would_break(a: Client, b: Client) -> Bool {
  a.is_publisher and not b.is_publisher and model.delivery(a.fields, b.fields).faulty_paths != []
}

fn is_admitted(edit topic: Topic, client: Client) -> Bool {
  version = version_of(samples.declared(client.fields))
  {
    if client.is_publisher {
      topic.add_publisher(client.id, version)
    } else {
      topic.add_subscriber(client.id, version)
    }
  } catch _ {
    return false
  }

  true
}

test "a topic behaves as a plain list of clients does" (steps: List<Step>) {
  var topic = Topic(), clients = List<Client>()
  for i, step in steps {
    match step {
      :publish(generation) | :subscribe(generation) => {
        client = Client {
          id: ClientId(i),
          is_publisher: step is :publish(_),
          fields: lineage()[generation],
        }

        is_safe = not clients.any(other => would_break(client, other) or would_break(other, client))
        expect is_admitted(edit topic, client) == is_safe
        if is_safe { clients.push(client) }
      }
      :leave(which) => if not clients.is_empty() {
        id = clients.remove(Int(which) % clients.size).id
        for _ in 0..2 { topic.remove(id) }  // A cleanup may run twice.
      }
    }

    expect topic.is_empty() == clients.is_empty()
    for publisher in clients.filter(client => client.is_publisher) {
      got = topic.deliveries(publisher.id, model.event(publisher.fields), plenty)
        .flat_map(delivery => delivery.subscribers.map(id => (Int(id), delivery.json())))
      expect got.sorted() == clients
        .filter(client => not client.is_publisher)
        .map(client => (Int(client.id), model.delivery(publisher.fields, client.fields).event))
    }
  }
}

test "an event needs room for one line of each version" {
  var topic = Topic()
  topic.add_publisher(ClientId(0), version_of(`{a: bool}`))
  for i, declared in [`{a: bool}`, `{}`, `{}`] {
    topic.add_subscriber(ClientId(i + 1), version_of(declared))
  }

  needed = `event {"a":true}`.size + `event {}`.size + 2
  expect topic.deliveries(ClientId(0), `{"a":true}`, needed).size == 2
  expect topic.deliveries(ClientId(0), `{"a":true}`, needed - 1) fails NoRoom {}
  expect topic.deliveries(ClientId(0), `{}`, 0) fails Misfit { .. }
}
