// The state that all connections share: who is on each topic, and what each subscriber has yet to
// be sent. A change runs on a draft, so if it fails or panics, the state stays as it was.
part broker_named, broker_roll_call

import shared_state { SharedState, Table, Tx, Visitor }
import tasks
import ./conversion { Conversion }
import ./declaration
import ./event { Misfit }
import ./outbox { Batch, Line, Outbox, is_after_offer, is_after_take, weight }
import ./sizes {
  BacklogSize, growth_per_client, growth_per_subscriber, growth_per_waiting_event, max_burst,
  max_weight,
}
import ./subscription {
  Kept, NotDelivered, Run, Sent, Subscription, Unreadable, has_same_place, shows,
}
import ./topic {
  ClientId, Delivery, Membership, NoRoom, Origin, Refusal, Role, Topic, carries, has_no_repeats,
  would_clash,
}
import ./version { Type }

const output_added = tasks.Notify.new()

pub shared port Shared = SharedState<Broker>

pub type Broker {
  max_backlog: BacklogSize,  // for each subscriber
  topics: Table<Text, Topic> = Table(),
  topic_names: Table<ClientId, Text> = Table(),
  outboxes: Table<ClientId, Outbox> = Table(),             // for plain subscribers
  subscriptions: Table<ClientId, Subscription> = Table(),  // for named ones
  named: Table<(Text, Text), ClientId> = Table(),          // by topic and name
  links: Table<ClientId, Link> = Table(),                  // A row is what makes one connected.
  roll_calls_held: Int = 0,
  clients_admitted: Int = 0,
  declared: ProofOnly<List<Frozen<Type>>> = proof_only([]),  // what each of them joined with
  burst: Int = 0,  // the weight of the lines made since publishers last gave way to subscribers
}
  // No id is given out twice.
  claim every id: ClientId {
    if @topic_names.has(id) { Int(id) <= @clients_admitted }
  }

  // Each client is on the one topic that `topic_names` has for it.
  claim every name: Text {
    every member: Membership {
      if is_on(@topics, name, member) { @topic_names.get(member.id) == some(name) }
    }
  }
  claim every id: ClientId {
    if @topic_names.get(id) is some(name) {
      @topics.get(name) is some(topic) and topic.has_client(id)
    }
  }

  // Every subscriber has an outbox or else a subscription in its version, and nothing is left
  // behind by those who have gone.
  claim every name: Text {
    every member: Membership {
      if is_on(@topics, name, member) {
        match @subscriptions.get(member.id) {
          some(its) => member.role == :subscriber
            and its.version == member.version
            and not @outboxes.has(member.id)
          none => @outboxes.has(member.id) == (member.role == :subscriber)
        }
      }
    }
  }
  claim every id: ClientId {
    if @outboxes.has(id) { @topic_names.has(id) }
  }
  claim every name: Text {
    if @topics.get(name) is some(topic) { not topic.is_empty() }
  }

  // Every subscriber's backlog has the size that the broker started with.
  claim every method { @max_backlog == old @max_backlog }
  claim every id: ClientId {
    if @outboxes.get(id) is some(its) { its.max_backlog == @max_backlog }
  }
  claim every id: ClientId {
    if @subscriptions.get(id) is some(its) { its.max_backlog == @max_backlog }
  }

  // A subscription is found by its own topic and name, and by no others.
  claim every id: ClientId {
    if @subscriptions.get(id) is some(its) {
      @topic_names.get(id) is some(topic_name) and @named.get((topic_name, its.name)) == some(id)
    }
  }
  claim every key: (Text, Text) {
    if @named.get(key) is some(id) {
      @topic_names.get(id) == some(key.0)
        and @subscriptions.get(id) is some(its)
        and its.name == key.1
    }
  }

  // Only a subscription that exists can be connected.
  claim every id: ClientId {
    if @links.has(id) { @subscriptions.has(id) }
  }

  // A tag never stands for two versions.
  claim @declared.size == @clients_admitted
  claim every name: Text {
    every origin: Origin {
      if @topics.get(name) is some(topic) and topic.has_origin(origin) {
        has_true_tag(origin, @declared)
      }
    }
  }
  claim every id: ClientId {
    if @subscriptions.get(id) is some(its) {
      every kept in its.history { has_true_tag(kept.sent.origin, @declared) }
    }
  }

spec fn has_true_tag(origin: Origin, declared: [Frozen<Type>]) -> Bool {
  1 <= Int(origin.tag) <= declared.size and declared[Int(origin.tag) - 1] == origin.version
}

spec fn is_on(topics: Table<Text, Topic>, name: Str, member: Membership) -> Bool {
  topics.get(name) is some(topic) and topic.has(member)
}

pub spec fn Broker.has(self, topic_name: Str, member: Membership) -> Bool {
  is_on(@topics, topic_name, member)
}

// Whether this client has the same events waiting, and has neither connected nor disconnected.
spec fn has_same_events(after: Broker, before: Broker, id: ClientId) -> Bool {
  identical(after.outboxes.get(id), before.outboxes.get(id))
    and identical(after.subscriptions.get(id), before.subscriptions.get(id))
    and after.links.has(id) == before.links.has(id)
}

spec fn has_same_connections(after: Broker, before: Broker) -> Bool {
  every id: ClientId { after.links.has(id) == before.links.has(id) }
}

spec fn has_same_events_except(after: Broker, before: Broker, client: ClientId) -> Bool {
  every id: ClientId { id == client or has_same_events(after, before, id) }
}

spec fn has_same_members(after: Broker, before: Broker) -> Bool {
  every name: Text {
    every member: Membership { after.has(name, member) == before.has(name, member) }
  }
}

fn Broker.visit_tables(edit self, edit visitor: Visitor) {
  // A commit changes nothing that a client could notice.
  claim has_same_members(self, old self) and has_same_connections(self, old self)
  claim every id: ClientId {
    if (old @outboxes).get(id) is some(before) {
      @outboxes.get(id) is some(after)
        and after.waiting == before.waiting
        and after.is_cut_off == before.is_cut_off
    }
  }

  claim every id: ClientId {
    if (old @subscriptions).get(id) is some(before) {
      @subscriptions.get(id) is some(after)
        and has_same_place(after, before)
        and after.version == before.version
        and after.position == before.position
        and after.is_told == before.is_told
    }
  }

  @topics.visit(edit visitor)
  @topic_names.visit(edit visitor)
  @outboxes.visit_with_rows(edit visitor, Outbox.visit_tables)
  @subscriptions.visit_with_rows(edit visitor, Subscription.visit_tables)
  @named.visit(edit visitor)
  @links.visit(edit visitor)

  // These save a long search for the proof that each subscriber still has its own backlog.
  prove every id: ClientId { @outboxes.has(id) == (old @outboxes).has(id) }
  prove every id: ClientId {
    @subscriptions.get(id)?.version == (old @subscriptions).get(id)?.version
  }

  prove every name: Text {
    every member: Membership {
      is_on(@topics, name, member) == is_on(old @topics, name, member)
    }
  }
}

pub fn new(max_backlog: BacklogSize) -> SharedState<Broker> {
  shared_state.new(Broker { max_backlog }, Broker.visit_tables)
}

// What a subscriber's task waits on.
pub fn output_notice(subscriber: ClientId) -> tasks.Notify { output_added.derive(Int(subscriber)) }

// A plain subscriber's events wait in an outbox, and a named one's in a subscription.
pub type Newcomer = publisher | plain | named(Text)

pub fn Newcomer.role(self) -> Role {
  if self is :publisher { :publisher } else { :subscriber }
}

pub fn Broker.admit(
  edit self,
  newcomer: Newcomer,
  topic_name: Str,
  version: Frozen<Type>,
) -> ClientId fails Refusal {
  proved require if newcomer is :named(name) { not @named.has((topic_name, name)) }
  spec role = newcomer.role()

  // It's called incompatible exactly when it would clash with a client of the same topic.
  claim (fails :conflict(_, _)) == any other: Membership {
    (old self).has(topic_name, other) and would_clash(role, version.value, other)
  }

  claim if fails :too_many_versions {
    (old @topics).get(topic_name) is some(topic)
      and topic.is_too_full(role, version, (old self).held_versions(topic_name))
  }

  claim if fails {
    has_same_members(self, old self) and identical(@outboxes, old @outboxes)
  }

  claim if fails or newcomer is not :named(_) {
    identical(@subscriptions, old @subscriptions) and identical(@named, old @named)
  }

  claim identical(@links, old @links)

  // It joins that topic with a new id, and nobody else comes, goes or changes on any topic.
  claim if succeeds { not (old @topic_names).has(result) }
  claim if succeeds {
    every name: Text {
      every member: Membership {
        @has(name, member)
          == ((old self).has(name, member)
            or (name == topic_name and member == Membership { id: result, role, version }))
      }
    }
  }

  claim if succeeds { has_same_events_except(self, old self, result) }
  claim if succeeds and newcomer is :plain {
    @outboxes.get(result) is some(outbox) and outbox.waiting == [] and not outbox.is_cut_off
  }

  claim if succeeds and newcomer is :named(name) {
    @named.get((topic_name, name)) == some(result)
      and @subscriptions.get(result) is some(its)
      and its.version == version
      and its.history == []
      and not its.is_told
      and not its.is_cut_off
  }

  id = ClientId(@clients_admitted + 1)
  match newcomer {
    :publisher => {
      held = @held_versions(topic_name)
      prove every origin in held { has_true_tag(origin, @declared) }
      @topics.get_or_insert(topic_name, Topic()).add_publisher(id, version, held)
    }
    :plain => {
      @topics.get_or_insert(topic_name, Topic()).add_subscriber(id, version)
      @outboxes.put(id, Outbox(@max_backlog))
    }
    :named(name) => {
      @topics.get_or_insert(topic_name, Topic()).add_subscriber(id, version)
      @subscriptions.put(id, Subscription(name, version, @max_backlog))
      @named.put((topic_name, name), id)
    }
  }

  @topic_names.put(id, topic_name)
  @clients_admitted += 1
  @declared = proof_only(@declared + [version])
  prove is_on(@topics, topic_name, Membership { id, role, version })
  prove every origin: Origin {
    if has_true_tag(origin, old @declared) { has_true_tag(origin, @declared) }
  }

  id
}

// This is safe to repeat, as a cleanup has to be. It also removes a row for every client, since
// only such changes are allowed when memory is nearly full.
pub fn Broker.remove_client(edit self, client: ClientId) {
  // It's gone, and everyone else is still on the same topic with the same version and outbox.
  claim every name: Text {
    every member: Membership {
      @has(name, member) == ((old self).has(name, member) and member.id != client)
    }
  }

  claim has_same_events_except(self, old self, client) and not @subscriptions.has(client)

  topic_name: Text = @topic_names.get(client) else return
  @topic_names.remove(client)
  @outboxes.remove(client)
  if @subscriptions.get(client) is some(removed) { @named.remove((topic_name, removed.name)) }
  @subscriptions.remove(client)
  @links.remove(client)
  edit left = @topics.at_to_edit(topic_name)
  left.remove(client)
  if left.is_empty() { @topics.remove(topic_name) }
}

// Queues an event for the topic's subscribers, and returns how many took it. Its lines may take up
// to `room` bytes in all.
pub fn Broker.publish(edit self, edit tx: Tx, publisher: ClientId, source: Str, room: Size) -> Int
    fails Misfit | NoRoom {
  spec name = (old @topic_names).get(publisher) else ""
  spec topic = (old @topics).get(name) else Topic()

  // Only the event and its publisher's version decide whether it's a misfit. Each subscriber of
  // that topic is then offered one line, which has the event in its own version.
  claim every sender: Membership {
    if topic.has(sender) and sender.id == publisher and sender.role == :publisher {
      (fails Misfit) == not (event.read(source, sender.version.value) succeeds)
        and (if fails NoRoom and event.read(source, sender.version.value) returns sent {
          topic.outgrows(room, sent, sender.version.value)
        })
        and if succeeds and event.read(source, sender.version.value) returns sent {
          every reader: Membership {
            if topic.has(reader) and reader.role == :subscriber {
              any line: Line {
                carries(line, sent, sender.version.value, reader.version.value)
                  and any kept: Frozen<Sent>? {
                    is_copy_of(kept, source, sender.version)
                      and was_offered(self, old self, reader.id, line, kept)
                  }
              }
            }
          }
        }
    }
  }

  // Nobody else gets anything, and a refused event reaches nobody.
  claim every id: ClientId {
    (succeeds and topic.subscribers().has(id)) or has_same_events(self, old self, id)
  }

  // It counts the subscribers that haven't been cut off, which are those that took the line.
  claim if succeeds { result == topic.subscribers().count(id => is_open(self, id)) }

  claim has_same_members(self, old self) and has_same_connections(self, old self)

  // The only conversions are those of `deliveries`, which makes one for each reader version.
  claim Topic.deliveries.calls.size <= 1
  claim never uses Conversion.convert except [Topic.deliveries]

  its_topic = @topics.at(@topic_names.at(publisher))
  deliveries = its_topic.deliveries(publisher, source, room)

  // Only named subscriptions need a copy of what was sent.
  original: Frozen<Sent>? = if @subscriptions.is_empty() {
    none
  } else {
    Frozen.of(Sent { origin: its_topic.origin_of(publisher), source })
  }

  spec sent_as = its_topic.origin_of(publisher).version
  prove is_copy_of(original, source, sent_as)
  prove event.read(source, sent_as.value) returns value and every delivery in deliveries {
    every reader: Membership {
      if topic.has(reader) and reader.role == :subscriber and delivery.subscribers.has(reader.id) {
        carries(delivery.line, value, sent_as.value, reader.version.value)
      }
    }
  }

  prove every reader: Membership {
    if topic.has(reader) and reader.role == :subscriber {
      any i in 0..deliveries.size { deliveries[i].subscribers.has(reader.id) }
    }
  }

  prove every delivery in deliveries {
    every id in delivery.subscribers {
      topic.has_client(id)
        and if @subscriptions.get(id) is some(its) {
          topic.has(Membership { id, role: :subscriber, version: its.version })
        }
    }
  }

  prove every delivery in deliveries {
    every id in delivery.subscribers {
      if original is some(sent) and @subscriptions.get(id) is some(its) {
        shows(delivery.line, sent.value, its.version)
      }
    }
  }

  @offer_each(edit tx, deliveries, original)
}

// Returns how many subscribers took their lines.
fn Broker.offer_each(
  edit self,
  edit tx: Tx,
  deliveries: [Delivery],
  original: Frozen<Sent>?,
) -> Int {
  proved require every delivery in deliveries { has_no_repeats(delivery.subscribers) }
  proved require every i in 0..deliveries.size {
    every j in 0..i {
      every id in deliveries[i].subscribers { not deliveries[j].subscribers.has(id) }
    }
  }

  proved require every delivery in deliveries {
    @may_keep(delivery.subscribers, delivery.line, original)
  }

  spec all = deliveries.flat_map(each => each.subscribers)
  claim every id: ClientId { all.has(id) or has_same_events(self, old self, id) }
  claim every delivery in deliveries {
    every id in delivery.subscribers { was_offered(self, old self, id, delivery.line, original) }
  }

  claim result == all.count(id => is_open(self, id))
  claim identical(@topics, old @topics) and identical(@links, old @links)

  var count = 0
  for done, delivery in deliveries {
    spec served = deliveries[..done].flat_map(each => each.subscribers)

    invariant every id: ClientId { served.has(id) or has_same_events(self, old self, id) }

    invariant every i in 0..done {
      every id in deliveries[i].subscribers {
        was_offered(self, old self, id, deliveries[i].line, original)
      }
    }

    invariant identical(@topics, old @topics) and identical(@links, old @links)
    invariant count == served.count(id => is_open(self, id))

    prove every id in delivery.subscribers { not served.has(id) }
    spec before = self
    count += @offer(edit tx, delivery.subscribers, delivery.line, original)
    @burst += weight(delivery.line.value)
    prove every id in served { has_same_events(self, before, id) }
    prove served.count(id => is_open(self, id)) == served.count(id => is_open(before, id))
  }

  count
}

// Whether the line and the original agree, for each of these that's a named subscription.
spec fn Broker.may_keep(
  self,
  subscribers: [ClientId],
  line: Line,
  original: Frozen<Sent>?,
) -> Bool {
  sent = original else return true
  has_true_tag(sent.origin, @declared) and every id in subscribers {
    if @subscriptions.get(id) is some(its) { shows(line, sent.value, its.version) }
  }
}

spec fn is_copy_of(original: Frozen<Sent>?, source: Str, version: Frozen<Type>) -> Bool {
  sent = original else return true
  sent.source == source and sent.origin.version == version
}

// Returns how many of them took the line.
fn Broker.offer(
  edit self,
  edit tx: Tx,
  subscribers: [ClientId],
  line: Line,
  original: Frozen<Sent>?,
) -> Int {
  proved require has_no_repeats(subscribers)
  proved require @may_keep(subscribers, line, original)
  claim every id: ClientId {
    if subscribers.has(id) {
      was_offered(self, old self, id, line, original)
    } else {
      has_same_events(self, old self, id)
    }
  }

  claim result == subscribers.count(id => is_open(self, id))
  claim identical(self, Broker { ..old self, outboxes: @outboxes, subscriptions: @subscriptions })

  var count = 0
  for done, subscriber in subscribers {
    invariant every id: ClientId {
      if subscribers[..done].has(id) {
        was_offered(self, old self, id, line, original)
      } else {
        has_same_events(self, old self, id)
      }
    }

    invariant identical(self, Broker {
      ..old self,
      outboxes: @outboxes,
      subscriptions: @subscriptions,
    })

    invariant count == subscribers[..done].count(id => is_open(self, id))

    spec before = self
    is_taken = if original is some(sent) and @subscriptions.has(subscriber) {
      @subscriptions.at_to_edit(subscriber).add(Kept { sent, line })
    } else {
      @outboxes.at_to_edit(subscriber).add(line)
    }

    prove is_taken == is_open(self, subscriber)
    prove every id in subscribers[..done] { is_open(self, id) == is_open(before, id) }
    prove subscribers[..done].count(id => is_open(self, id))
      == subscribers[..done].count(id => is_open(before, id))
    if is_taken { count += 1 }
    tx.wake_all(output_notice(subscriber))
  }

  count
}

spec fn was_offered(
  after: Broker,
  before: Broker,
  id: ClientId,
  line: Line,
  original: Frozen<Sent>?,
) -> Bool {
  if before.subscriptions.get(id) is some(earlier) {
    return original is some(sent)
      and after.subscriptions.get(id) is some(later)
      and subscription.is_after_offer(later, earlier, Kept { sent, line })
  }

  after.outboxes.get(id) is some(now)
    and before.outboxes.get(id) is some(was)
    and is_after_offer(now, was, line)
}

spec fn is_open(state: Broker, id: ClientId) -> Bool {
  if state.subscriptions.get(id) is some(its) { return not its.is_cut_off }
  state.outboxes.get(id) is some(outbox) and not outbox.is_cut_off
}

pub fn Broker.client_count(self) -> Size { @topic_names.size() }
pub fn Broker.growth_from_join(self) -> Int { @client_count() * growth_per_client }

// All of a topic's subscribers may need more room for the same event.
pub fn Broker.growth_from_event(self, publisher: ClientId) -> Int {
  @topics.at(@topic_names.at(publisher)).subscriber_ids().sum(id => {
    waiting = @subscriptions.get(id)?.waiting_count() else @outboxes.at(id).waiting_count()
    growth_per_subscriber + waiting * growth_per_waiting_event
  })
}

// Whether a subscriber may have been given as much as it sends in one write, or so much that one
// more line could overflow its backlog.
pub fn Broker.is_burst_full(self) -> Bool {
  @burst >= max_burst or @burst + max_weight > @max_backlog
}

pub fn Broker.end_burst(edit self) {
  claim identical(self, Broker { ..old self, burst: 0 })

  @burst = 0
}

// This and `has_output` are for either kind of subscriber.
pub fn Broker.is_cut_off(self, subscriber: ClientId) -> Bool {
  @subscriptions.get(subscriber)?.is_cut_off else @outboxes.at(subscriber).is_cut_off
}

pub fn Broker.has_output(self, subscriber: ClientId) -> Bool {
  claim match @subscriptions.get(subscriber) {
    some(its) => result or (its.position == its.newest and its.is_told == its.is_cut_off)
    none => @outboxes.get(subscriber) is some(outbox)
      and result == (outbox.is_cut_off or outbox.waiting != [])
  }

  @subscriptions.get(subscriber)?.has_output() else @outboxes.at(subscriber).has_output()
}

// This is for a plain subscriber, and `take_run` is for a named one.
pub fn Broker.take_lines(edit self, subscriber: ClientId) -> Batch<List<Line>> {
  claim (old @outboxes).get(subscriber) is some(before)
    and @outboxes.get(subscriber) is some(after)
    and is_after_take(after, before, result)
  claim has_same_members(self, old self) and has_same_events_except(self, old self, subscriber)

  @outboxes.at_to_edit(subscriber).take_batch()
}
