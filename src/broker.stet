// The state that all connections share: who is on each topic, and what each subscriber has yet to
// be sent. A change runs on a draft, so if it fails or panics, the state stays as it was.
import shared_state { SharedState, Table, Tx, Visitor }
import tasks
import ./event { Misfit }
import ./outbox { Batch, Outbox }
import ./topic { ClientId, Membership, Refusal, Role, Topic }
import ./version { Type }

const output_added = tasks.Notify.new()

pub shared port Shared = SharedState<Broker>

pub type Broker {
  topics: Table<Text, Topic> = Table(),
  topic_names: Table<ClientId, Text> = Table(),
  outboxes: Table<ClientId, Outbox> = Table(),
  clients_admitted: Int = 0,
}
  // No id is given out twice.
  claim every name: Text {
    every member: Membership {
      if is_on(@topics, name, member) { Int(member.id) <= @clients_admitted }
    }
  }

spec fn is_on(topics: Table<Text, Topic>, name: Str, member: Membership) -> Bool {
  topics.get(name) is some(topic) and topic.has(member)
}

fn Broker.visit_tables(edit self, edit visitor: Visitor) {
  @topics.visit(edit visitor)
  @topic_names.visit(edit visitor)
  @outboxes.visit_with_rows(edit visitor, Outbox.visit_tables)
}

pub fn new() -> SharedState<Broker> { shared_state.new(Broker {}, Broker.visit_tables) }

// What a subscriber's task waits on.
pub fn output_notice(subscriber: ClientId) -> tasks.Notify { output_added.derive(Int(subscriber)) }

pub fn Broker.admit(edit self, role: Role, topic_name: Str, version: Frozen<Type>) -> ClientId
    fails Refusal {
  @clients_admitted += 1
  id = ClientId(@clients_admitted)
  @topic_names.put(id, topic_name)
  edit joined = @topics.get_or_insert(topic_name, Topic())
  match role {
    :publisher => joined.add_publisher(id, version)
    :subscriber => {
      joined.add_subscriber(id, version)
      @outboxes.put(id, Outbox())
    }
  }

  id
}

// This is safe to repeat, as a cleanup has to be. It also removes a row for every client, since
// only such changes are allowed when memory is nearly full.
pub fn Broker.remove_client(edit self, client: ClientId) {
  topic_name: Text = @topic_names.get(client) else return
  @topic_names.remove(client)
  @outboxes.remove(client)
  edit left = @topics.at_to_edit(topic_name)
  left.remove(client)
  if left.is_empty() { @topics.remove(topic_name) }
}

// Queues an event for the topic's subscribers, and returns how many took it.
pub fn Broker.publish(edit self, edit tx: Tx, publisher: ClientId, source: Str) -> Int
    fails Misfit {
  var count = 0
  for delivery in @topics.at(@topic_names.at(publisher)).deliveries(publisher, source) {
    line = Frozen.of("event {delivery.json()}\n")
    for subscriber in delivery.subscribers {
      if @outboxes.at_to_edit(subscriber).add(line) { count += 1 }
      tx.wake_all(output_notice(subscriber))
    }
  }

  count
}

pub fn Broker.has_output(self, subscriber: ClientId) -> Bool {
  @outboxes.at(subscriber).has_output()
}

pub fn Broker.take_output(edit self, subscriber: ClientId) -> Batch {
  @outboxes.at_to_edit(subscriber).take_batch()
}
