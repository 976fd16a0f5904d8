import ./declaration

fn version_of(text: Str) -> Frozen<Type> { Frozen.of(declaration.parse(text)) }

test "nothing is kept of a client that was refused or has left" {
  var state = Broker {}
  shop = state.admit(:publisher, "orders", version_of(`{id: int64}`))
  reader = state.admit(:subscriber, "orders", version_of(`{}`))
  expect state.admit(:subscriber, "orders", version_of(`{id: int8}`)) fails :conflict(_, _)
  for client in [shop, reader, shop] { state.remove_client(client) }
  expect state.topics.is_empty() and state.topic_names.is_empty() and state.outboxes.is_empty()
}
