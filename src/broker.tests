import ./declaration

fn version_of(text: Str) -> Frozen<Type> { Frozen.of(declaration.parse(text)) }

test "nothing is kept of a client that was refused or has left" {
  var state = Broker {}
  shop = state.admit(:publisher, "orders", version_of(`{id: int64}`))
  reader = state.admit(:subscriber, "orders", version_of(`{}`))
  expect state.admit(:subscriber, "orders", version_of(`{id: int8}`)) fails :conflict(_, _)
  for client in [shop, reader, shop] { state.remove_client(client) }
  expect state.topics.is_empty() and state.topic_names.is_empty() and state.outboxes.is_empty()
}

fn taken(edit state: Broker, subscriber: ClientId) -> Text {
  :lines(lines) = state.take_output(subscriber) else return "cut off"
  lines.map(line => line.value).join("")
}

test "an event is queued once for each subscriber of its topic, in that one's version" {
  var state = Broker {}, tx = Tx.for_test()
  first = state.admit(:subscriber, "orders", version_of(`{id: int64}`))
  renamed = state.admit(:subscriber, "orders", version_of(`{key was id: int32}`))
  second = state.admit(:subscriber, "orders", version_of(`{id: int64}`))
  elsewhere = state.admit(:subscriber, "Orders", version_of(`{id: int64}`))
  shop = state.admit(:publisher, "orders", version_of(`{id: int32}`))
  expect state.publish(edit tx, shop, `{"id":7}`, room: 100) == 3
  expect state.publish(edit tx, shop, `{}`, room: 100) fails Misfit { path: "id", .. }
  expect state.publish(edit tx, shop, `{"id":8}`, room: 20) fails NoRoom {}
  for id in [first, second] { expect taken(edit state, id) == `event {"id":7}` + "\n" }
  expect taken(edit state, renamed) == `event {"key":7}` + "\n"
  for id in [first, second, renamed, elsewhere] { expect not state.has_output(id) }
}
