// The state that all connections share: who is on each topic, and what each subscriber has yet to
// be sent. A change runs on a draft, so if it fails or panics, the state stays as it was.
import shared_state { Queue, SharedState, Table, Tx, Visitor }
import tasks

const output_added = tasks.Notify.new()

pub shared port Shared = SharedState<Broker>

pub type ClientId = distinct Int

// The events that are waiting for one subscriber. Subscribers share the text of an event.
data Outbox { events: Queue<Frozen<Text>> = Queue() }

pub type Broker {
  topics: Table<Text, List<ClientId>> = Table(),
  outboxes: Table<ClientId, Outbox> = Table(),
  clients_admitted: Int = 0,
}

fn Outbox.visit_tables(edit self, edit visitor: Visitor) { @events.visit(edit visitor) }

fn Broker.visit_tables(edit self, edit visitor: Visitor) {
  @topics.visit(edit visitor)
  @outboxes.visit_with_rows(edit visitor, Outbox.visit_tables)
}

pub fn new() -> SharedState<Broker> { shared_state.new(Broker {}, Broker.visit_tables) }

// What a subscriber's task waits on.
pub fn output_notice(subscriber: ClientId) -> tasks.Notify { output_added.derive(Int(subscriber)) }

pub fn Broker.add_subscriber(edit self, topic_name: Str) -> ClientId {
  @clients_admitted += 1
  subscriber = ClientId(@clients_admitted)
  @topics.get_or_insert(topic_name, []).push(subscriber)
  @outboxes.put(subscriber, Outbox {})
  subscriber
}

// This is safe to repeat, as a cleanup has to be.
pub fn Broker.remove_client(edit self, topic_name: Str, client: ClientId) {
  @outboxes.remove(client)
  edit topic = @topics.get_to_edit(topic_name) else return
  topic.retain(subscriber => subscriber != client)
  if topic.is_empty() { @topics.remove(topic_name) }
}

// Queues an event for the topic's subscribers, and returns how many there are.
pub fn Broker.publish(edit self, edit tx: Tx, topic_name: Str, event: Str) -> Int {
  subscribers = @topics.get(topic_name) else return 0
  shared_event = Frozen.of(copy event)
  for subscriber in subscribers {
    @outboxes.at_to_edit(subscriber).events.push_back(shared_event)
    tx.wake_all(output_notice(subscriber))
  }

  subscribers.size
}

pub fn Broker.has_output(self, subscriber: ClientId) -> Bool {
  not @outboxes.at(subscriber).events.is_empty()
}

pub fn Broker.take_output(edit self, subscriber: ClientId) -> List<Frozen<Text>> {
  edit outbox = @outboxes.at_to_edit(subscriber)
  var events = List<Frozen<Text>>()
  while outbox.events.pop_front() is some(event) { events.push(event) }
  events
}
