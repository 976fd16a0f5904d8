import ./declaration { version_of }

test "nothing is kept of a client that was refused or has left" {
  var state = Broker { max_backlog: 16 << 20 }
  shop = state.admit(:publisher, "orders", version_of(`{id: int64}`))
  reader = state.admit(:plain, "orders", version_of(`{}`))
  expect state.admit(:plain, "orders", version_of(`{id: int8}`)) fails :conflict(_, _)
  for client in [shop, reader, shop] { state.remove_client(client) }
  expect state.topics.is_empty() and state.topic_names.is_empty() and state.outboxes.is_empty()
}

fn taken(edit state: Broker, subscriber: ClientId) -> Text {
  :events(lines) = state.take_lines(subscriber) else return "cut off"
  lines.map(line => line.value).join("")
}

test "an event is queued once for each subscriber of its topic, in that one's version" {
  var state = Broker { max_backlog: 16 << 20 }, tx = Tx.for_test()
  first = state.admit(:plain, "orders", version_of(`{id: int64}`))
  renamed = state.admit(:plain, "orders", version_of(`{key was id: int32}`))
  second = state.admit(:plain, "orders", version_of(`{id: int64}`))
  elsewhere = state.admit(:plain, "Orders", version_of(`{id: int64}`))
  shop = state.admit(:publisher, "orders", version_of(`{id: int32}`))
  expect state.publish(edit tx, shop, `{"id":7}`, room: 100) == 3
  expect state.publish(edit tx, shop, `{}`, room: 100) fails Misfit { path: "id", .. }
  expect state.publish(edit tx, shop, `{"id":8}`, room: 20) fails NoRoom {}
  for id in [first, second] { expect taken(edit state, id) == `event {"id":7}` + "\n" }
  expect taken(edit state, renamed) == `event {"key":7}` + "\n"
  for id in [first, second, renamed, elsewhere] { expect not state.has_output(id) }
}

test "a named subscription keeps events while it's absent, and nothing once it's forgotten" {
  var state = Broker { max_backlog: 16 << 20 }, tx = Tx.for_test()
  id = state.resume("orders", "billing", version_of(`{id: int32}`), has_room: true).id
  expect state.resume("orders", "billing", version_of(`{}`), has_room: false) fails InUse {}
  expect state.forget("orders", "billing") fails InUse {}
  expect not state.has_output(id)
  state.disconnect(id)
  expect state.admit(:publisher, "orders", version_of(`{id: int64}`)) fails :conflict(_, _)
  shop = state.admit(:publisher, "orders", version_of(`{id: int32}`))
  expect state.publish(edit tx, shop, `{"id":7}`, room: 100) == 1
  expect state.has_output(id) and not state.is_cut_off(id)
  state.remove_client(shop)

  expect state.forget("refunds", "billing") fails Unknown {}
  expect state.forget("orders", "billing") == 1
  expect state.topics.is_empty() and state.topic_names.is_empty() and state.outboxes.is_empty()
  expect state.subscriptions.is_empty() and state.named.is_empty() and state.links.is_empty()
}

test "with no room, a subscription can only return in the version that it left with" {
  var state = Broker { max_backlog: 16 << 20 }
  (first, second) = (version_of(`{id: int32}`), version_of(`{id: int64}`))
  expect state.resume("orders", "billing", first, has_room: false) fails NoRoomToJoin {}
  id = state.resume("orders", "billing", first, has_room: true).id
  state.disconnect(id)
  expect state.resume("orders", "billing", second, has_room: false) fails NoRoomToJoin {}
  expect state.resume("orders", "billing", first, has_room: false) == Resumed { id, waiting: 0 }
}
