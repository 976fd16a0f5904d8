// The state that all connections share: who is on each topic, and what each subscriber has yet to
// be sent. A change runs on a draft, so if it fails or panics, the state stays as it was.
part broker_named

import shared_state { SharedState, Table, Tx, Visitor }
import tasks
import ./conversion { Conversion }
import ./event { Misfit }
import ./outbox { Batch, Line, Outbox, is_after_offer, is_after_take, max_batch, weight }
import ./subscription { Kept, NotDelivered, Run, Sent, Subscription, Unreadable }
import ./topic {
  ClientId, Membership, NoRoom, Origin, Refusal, Role, Topic, carries, has_no_repeats, would_clash,
}
import ./version { Type }

const output_added = tasks.Notify.new()

pub shared port Shared = SharedState<Broker>

pub type Broker {
  topics: Table<Text, Topic> = Table(),
  topic_names: Table<ClientId, Text> = Table(),
  outboxes: Table<ClientId, Outbox> = Table(),             // for plain subscribers
  subscriptions: Table<ClientId, Subscription> = Table(),  // for named ones
  named: Table<(Text, Text), ClientId> = Table(),          // by topic and name
  clients_admitted: Int = 0,
  burst: Int = 0,  // the weight of the lines made since publishers last gave way to subscribers
}
  // No id is given out twice.
  claim every id: ClientId {
    if @topic_names.has(id) { Int(id) <= @clients_admitted }
  }

  // Each client is on the one topic that `topic_names` has for it.
  claim every name: Text {
    every member: Membership {
      if is_on(@topics, name, member) { @topic_names.get(member.id) == some(name) }
    }
  }
  claim every id: ClientId {
    if @topic_names.get(id) is some(name) {
      @topics.get(name) is some(topic) and topic.has_client(id)
    }
  }

  // Every subscriber has an outbox, and nothing is left behind by those who have gone.
  claim every name: Text {
    every member: Membership {
      if is_on(@topics, name, member) { @outboxes.has(member.id) == (member.role == :subscriber) }
    }
  }
  claim every id: ClientId {
    if @outboxes.has(id) { @topic_names.has(id) }
  }
  claim every name: Text {
    if @topics.get(name) is some(topic) { not topic.is_empty() }
  }

spec fn is_on(topics: Table<Text, Topic>, name: Str, member: Membership) -> Bool {
  topics.get(name) is some(topic) and topic.has(member)
}

pub spec fn Broker.has(self, topic_name: Str, member: Membership) -> Bool {
  is_on(@topics, topic_name, member)
}

spec fn has_same_outboxes_except(after: Broker, before: Broker, client: ClientId) -> Bool {
  every id: ClientId {
    id == client or identical(after.outboxes.get(id), before.outboxes.get(id))
  }
}

spec fn has_same_members(after: Broker, before: Broker) -> Bool {
  every name: Text {
    every member: Membership { after.has(name, member) == before.has(name, member) }
  }
}

fn Broker.visit_tables(edit self, edit visitor: Visitor) {
  // A commit changes nothing that a client could notice.
  claim has_same_members(self, old self)
  claim every id: ClientId {
    if (old @outboxes).get(id) is some(before) {
      @outboxes.get(id) is some(after)
        and after.waiting == before.waiting
        and after.is_cut_off == before.is_cut_off
    }
  }

  @topics.visit(edit visitor)
  @topic_names.visit(edit visitor)
  @outboxes.visit_with_rows(edit visitor, Outbox.visit_tables)
  @subscriptions.visit_with_rows(edit visitor, Subscription.visit_tables)
  @named.visit(edit visitor)
}

pub fn new() -> SharedState<Broker> { shared_state.new(Broker {}, Broker.visit_tables) }

// What a subscriber's task waits on.
pub fn output_notice(subscriber: ClientId) -> tasks.Notify { output_added.derive(Int(subscriber)) }

pub fn Broker.admit(edit self, role: Role, topic_name: Str, version: Frozen<Type>) -> ClientId
    fails Refusal {
  // It's called incompatible exactly when it would clash with a client of the same topic.
  claim (fails :conflict(_, _)) == any other: Membership {
    (old self).has(topic_name, other) and would_clash(role, version.value, other)
  }

  claim if fails :too_many_versions {
    (old @topics).get(topic_name) is some(topic)
      and topic.is_too_full(role, version, (old self).held_versions(topic_name))
  }

  claim if fails {
    has_same_members(self, old self) and identical(@outboxes, old @outboxes)
  }

  // It joins that topic with a new id, and nobody else comes, goes or changes on any topic.
  claim if succeeds { not (old @topic_names).has(result) }
  claim if succeeds {
    every name: Text {
      every member: Membership {
        @has(name, member)
          == ((old self).has(name, member)
            or (name == topic_name and member == Membership { id: result, role, version }))
      }
    }
  }

  claim if succeeds { has_same_outboxes_except(self, old self, result) }
  claim if succeeds and role == :subscriber {
    @outboxes.get(result) is some(outbox) and outbox.waiting == [] and not outbox.is_cut_off
  }

  id = ClientId(@clients_admitted + 1)
  match role {
    :publisher => {
      held = @held_versions(topic_name)
      @topics.get_or_insert(topic_name, Topic()).add_publisher(id, version, held)
    }
    :subscriber => {
      @topics.get_or_insert(topic_name, Topic()).add_subscriber(id, version)
      @outboxes.put(id, Outbox())
    }
  }

  @topic_names.put(id, topic_name)
  @clients_admitted += 1
  prove is_on(@topics, topic_name, Membership { id, role, version })
  id
}

// This is safe to repeat, as a cleanup has to be. It also removes a row for every client, since
// only such changes are allowed when memory is nearly full.
pub fn Broker.remove_client(edit self, client: ClientId) {
  // It's gone, and everyone else is still on the same topic with the same version and outbox.
  claim every name: Text {
    every member: Membership {
      @has(name, member) == ((old self).has(name, member) and member.id != client)
    }
  }

  claim has_same_outboxes_except(self, old self, client)

  topic_name: Text = @topic_names.get(client) else return
  @topic_names.remove(client)
  @outboxes.remove(client)
  if @subscriptions.get(client) is some(removed) { @named.remove((topic_name, removed.name)) }
  @subscriptions.remove(client)
  edit left = @topics.at_to_edit(topic_name)
  left.remove(client)
  if left.is_empty() { @topics.remove(topic_name) }
}

// Queues an event for the topic's subscribers, and returns how many took it. Its lines may take up
// to `room` bytes in all.
pub fn Broker.publish(edit self, edit tx: Tx, publisher: ClientId, source: Str, room: Size) -> Int
    fails Misfit | NoRoom {
  spec name = (old @topic_names).get(publisher) else ""
  spec topic = (old @topics).get(name) else Topic()

  // Only the event and its publisher's version decide whether it's a misfit. Each subscriber of
  // that topic is then offered one line, which has the event in its own version.
  claim every sender: Membership {
    if topic.has(sender) and sender.id == publisher and sender.role == :publisher {
      (fails Misfit) == not (event.read(source, sender.version.value) succeeds)
        and (if fails NoRoom and event.read(source, sender.version.value) returns sent {
          topic.outgrows(room, sent, sender.version.value)
        })
        and if succeeds and event.read(source, sender.version.value) returns sent {
          every reader: Membership {
            if topic.has(reader) and reader.role == :subscriber {
              any line: Line {
                carries(line, sent, sender.version.value, reader.version.value)
                  and was_offered(self, old self, reader.id, line)
              }
            }
          }
        }
    }
  }

  // Nobody else gets anything, and a refused event reaches nobody.
  claim every id: ClientId {
    (succeeds and topic.subscribers().has(id))
      or identical(@outboxes.get(id), (old @outboxes).get(id))
  }

  // It counts the subscribers that haven't been cut off, which are those that took the line.
  claim if succeeds {
    result == topic.subscribers().count(id => is_open(@outboxes, id))
  }

  claim has_same_members(self, old self)

  // The only conversions are those of `deliveries`, which makes one for each reader version.
  claim Topic.deliveries.calls.size <= 1
  claim never uses Conversion.convert except [Topic.deliveries]

  its_topic = @topics.at(@topic_names.at(publisher))
  deliveries = its_topic.deliveries(publisher, source, room)

  // Only named subscriptions need a copy of what was sent.
  original: Frozen<Sent>? = if @subscriptions.is_empty() {
    none
  } else {
    Frozen.of(Sent { origin: its_topic.origin_of(publisher), source })
  }

  var count = 0
  for done, delivery in deliveries {
    spec served = deliveries[..done].flat_map(each => each.subscribers)

    invariant every id: ClientId {
      served.has(id) or identical(@outboxes.get(id), (old @outboxes).get(id))
    }

    invariant every i in 0..done {
      every id in deliveries[i].subscribers { was_offered(self, old self, id, deliveries[i].line) }
    }

    invariant count == served.count(id => is_open(@outboxes, id))

    prove every id in delivery.subscribers { not served.has(id) }
    spec before = @outboxes
    count += @offer(edit tx, delivery.subscribers, delivery.line, original)
    @burst += weight(delivery.line.value)
    prove every id in served { identical(@outboxes.get(id), before.get(id)) }
    prove served.count(id => is_open(@outboxes, id)) == served.count(id => is_open(before, id))
  }

  count
}

// Returns how many of them took the line.
fn Broker.offer(
  edit self,
  edit tx: Tx,
  subscribers: [ClientId],
  line: Line,
  original: Frozen<Sent>?,
) -> Int {
  proved require has_no_repeats(subscribers)
  claim every id: ClientId {
    if subscribers.has(id) {
      was_offered(self, old self, id, line)
    } else {
      identical(@outboxes.get(id), (old @outboxes).get(id))
    }
  }

  claim result == subscribers.count(id => is_open(@outboxes, id))
  claim identical(self, Broker { ..old self, outboxes: @outboxes })

  var count = 0
  for done, subscriber in subscribers {
    invariant every id: ClientId {
      if subscribers[..done].has(id) {
        was_offered(self, old self, id, line)
      } else {
        identical(@outboxes.get(id), (old @outboxes).get(id))
      }
    }

    invariant count == subscribers[..done].count(id => is_open(@outboxes, id))

    is_taken = if original is some(sent) and @subscriptions.has(subscriber) {
      @subscriptions.at_to_edit(subscriber).add(Kept { sent, line })
    } else {
      @outboxes.at_to_edit(subscriber).add(line)
    }

    if is_taken { count += 1 }
    tx.wake_all(output_notice(subscriber))
  }

  count
}

spec fn was_offered(after: Broker, before: Broker, id: ClientId, line: Line) -> Bool {
  after.outboxes.get(id) is some(now)
    and before.outboxes.get(id) is some(was)
    and is_after_offer(now, was, line)
}

spec fn is_open(outboxes: Table<ClientId, Outbox>, id: ClientId) -> Bool {
  outboxes.get(id) is some(outbox) and not outbox.is_cut_off
}

// Whether a subscriber may have been given as much as it sends in one write.
pub fn Broker.is_burst_full(self) -> Bool { @burst >= max_batch }

pub fn Broker.end_burst(edit self) {
  claim identical(self, Broker { ..old self, burst: 0 })

  @burst = 0
}

pub fn Broker.has_output(self, subscriber: ClientId) -> Bool {
  claim @outboxes.get(subscriber) is some(outbox)
    and result == (outbox.is_cut_off or outbox.waiting != [])

  @outboxes.at(subscriber).has_output()
}

pub fn Broker.take_output(edit self, subscriber: ClientId) -> Batch {
  claim (old @outboxes).get(subscriber) is some(before)
    and @outboxes.get(subscriber) is some(after)
    and is_after_take(after, before, result)
  claim has_same_members(self, old self) and has_same_outboxes_except(self, old self, subscriber)

  @outboxes.at_to_edit(subscriber).take_batch()
}
