// The clients of one topic, grouped by version, and the rules for who may join them.
import ./compatibility { can_read, is_faithful }
import ./conversion { Conversion }
import ./event { Misfit }
import ./meaning { json_of }
import ./mismatch { Mismatch }
import ./outbox { Line }
import ./sizes { max_versions }
import ./version { Type, Value, fits }

pub type ClientId = distinct Int
pub type Role = publisher | subscriber

data Reader { version: Frozen<Type>, subscribers: List<ClientId> }

// A version that events are sent in. Comparing versions can be slow, so each is also known by a
// tag, which is the id of the publisher that brought it to the topic.
pub data Origin { tag: ClientId, version: Frozen<Type> }

// `conversions` has one for each of the topic's readers, in the same order.
data Writer {
  tag: ClientId,
  version: Frozen<Type>,
  publishers: Set<ClientId>,
  conversions: List<Frozen<Conversion>>,
}

pub type Topic { readers: List<Reader> = [], writers: List<Writer> = [] }
  // No connected publisher can break a connected subscriber.
  claim every writer in @writers {
    every reader in @readers { can_read(writer.version.value, reader.version.value) }
  }
  claim every writer in @writers { has_conversions(writer, @readers) }

  // Subscribers with the same version share a reader, and so share its conversions.
  claim every i in 0..@readers.size {
    every j in 0..i { @readers[i].version != @readers[j].version }
  }

  // A version that nobody uses any more keeps nobody out.
  claim every reader in @readers { not reader.subscribers.is_empty() }
  claim every writer in @writers { not writer.publishers.is_empty() }

  // A client has one version, and a subscriber is listed once.
  claim every i in 0..@writers.size {
    every j in 0..i {
      every id in @writers[i].publishers { not @writers[j].publishers.has(id) }
    }
  }
  claim every i in 0..@readers.size {
    every j in 0..i {
      every id in @readers[i].subscribers { not @readers[j].subscribers.has(id) }
    }
  }
  claim every reader in @readers { has_no_repeats(reader.subscribers) }

pub spec fn has_no_repeats(ids: [ClientId]) -> Bool {
  every i in 0..ids.size {
    every j in 0..i { ids[i] != ids[j] }
  }
}

spec fn has_conversions(writer: Writer, readers: [Reader]) -> Bool {
  writer.conversions.size == readers.size and every i in 0..readers.size {
    writer.conversions[i].writer == writer.version
      and writer.conversions[i].reader == readers[i].version
  }
}

// One client's place on a topic, for claims about who is there.
pub data Membership { id: ClientId, role: Role, version: Frozen<Type> }

pub spec fn Topic.has(self, member: Membership) -> Bool {
  match member.role {
    :publisher => any writer in @writers {
      writer.version == member.version and writer.publishers.has(member.id)
    }
    :subscriber => any reader in @readers {
      reader.version == member.version and reader.subscribers.has(member.id)
    }
  }
}

pub spec fn Topic.has_client(self, id: ClientId) -> Bool {
  any member: Membership { member.id == id and @has(member) }
}

pub spec fn Topic.has_origin(self, origin: Origin) -> Bool {
  any writer in @writers {
    writer.tag == origin.tag and writer.version == origin.version
  }
}

pub spec fn has_no_new_origins(after: Topic, before: Topic) -> Bool {
  every origin: Origin {
    if after.has_origin(origin) { before.has_origin(origin) }
  }
}

// Whether the two would be a publisher and a subscriber that can't read it.
pub spec fn would_clash(role: Role, version: Type, other: Membership) -> Bool {
  other.role != role and match role {
    :publisher => not can_read(version, other.version.value)
    :subscriber => not can_read(other.version.value, version)
  }
}

// Whether that side already has as many versions as it may, and this isn't one of them.
pub spec fn Topic.is_too_full(self, role: Role, version: Frozen<Type>, held: [Origin]) -> Bool {
  match role {
    :publisher => @writers.size + held.count(origin => not @has_writer(origin.tag)) >= max_versions
      and (every writer in @writers { writer.version != version })
      and every origin in held { origin.version != version }
    :subscriber => @readers.size >= max_versions
      and every reader in @readers { reader.version != version }
  }
}

// A conflict is with the oldest of the other side's versions that's in the way.
pub type Refusal = conflict(version: Frozen<Type>, mismatches: List<Mismatch>) | too_many_versions

pub fn Topic.new() -> Topic { Topic {} }

pub fn Topic.is_empty(self) -> Bool {
  claim result == every member: Membership { not @has(member) }

  prove if @readers.first() is some(reader) {
    @has(Membership { id: reader.subscribers[0], role: :subscriber, version: reader.version })
  }

  prove if @writers.first() is some(writer) {
    every id in writer.publishers {
      @has(Membership { id, role: :publisher, version: writer.version })
    }
  }

  @readers.is_empty() and @writers.is_empty()
}

fn Topic.has_writer(self, tag: ClientId) -> Bool { @writers.any(writer => writer.tag == tag) }

// `held` has each version in which a waiting event was sent. Those count toward the limit, but
// subscribers may have joined since, so they're compared like any other.
pub fn Topic.add_publisher(edit self, id: ClientId, version: Frozen<Type>, held: [Origin] = [])
    fails Refusal {
  proved require not @has_client(id)
  claim (fails :conflict(_, _)) == any other: Membership {
    (old self).has(other) and would_clash(:publisher, version.value, other)
  }

  claim if fails :conflict(named, _) {
    @readers.first_where(reader => not can_read(version.value, reader.version.value))?.version
      == some(named)
  }

  claim if fails :too_many_versions { @is_too_full(:publisher, version, held) }

  claim if fails { identical(self, old self) }

  // It joins with its own version, and nobody else comes, goes or changes.
  claim if succeeds {
    every member: Membership {
      @has(member)
        == ((old self).has(member) or member == Membership { id, role: :publisher, version })
    }
  }

  claim @readers == old @readers
  claim every origin: Origin {
    if @has_origin(origin) {
      (old self).has_origin(origin) or held.has(origin) or origin == Origin { tag: id, version }
    }
  }

  prove every writer in @writers { not writer.publishers.has(id) } by {
    prove not @has(Membership { id, role: :publisher, version: writer.version })
  }

  if @writers.find_where(writer => writer.version == version) is some(at) {
    @writers[at].publishers.add(id)
    return
  }

  var conversions = List<Frozen<Conversion>>()
  for reader in @readers {
    planned = conversion.between(version, reader.version) catch incompatible {
      prove @has(Membership {
        id: reader.subscribers[0],
        role: :subscriber,
        version: reader.version,
      })

      fail :conflict(reader.version, incompatible.mismatches)
    }

    conversions.push(Frozen.of(planned))
  }

  known = held.first_where(origin => origin.version == version)
  count = @writers.size + held.count(origin => not @has_writer(origin.tag))
  if known is none and count >= max_versions { fail :too_many_versions }
  tag = known?.tag else id
  @writers.push(Writer { tag, version, publishers: Set.of([id]), conversions })
}

pub fn Topic.add_subscriber(edit self, id: ClientId, version: Frozen<Type>) fails Refusal {
  proved require not @has_client(id)
  claim (fails :conflict(_, _)) == any other: Membership {
    (old self).has(other) and would_clash(:subscriber, version.value, other)
  }

  claim if fails :conflict(named, _) {
    @writers.first_where(writer => not can_read(writer.version.value, version.value))?.version
      == some(named)
  }

  claim if fails :too_many_versions { @is_too_full(:subscriber, version, []) }

  claim if fails { identical(self, old self) }

  // It joins with its own version, and nobody else comes, goes or changes.
  claim if succeeds {
    every member: Membership {
      @has(member)
        == ((old self).has(member) or member == Membership { id, role: :subscriber, version })
    }
  }

  claim has_no_new_origins(self, old self)

  prove every reader in @readers { not reader.subscribers.has(id) } by {
    prove not @has(Membership { id, role: :subscriber, version: reader.version })
  }

  if @readers.find_where(reader => reader.version == version) is some(at) {
    @readers[at].subscribers.push(id)
    return
  }

  var conversions = List<Frozen<Conversion>>()
  for writer in @writers {
    planned = conversion.between(writer.version, version) catch incompatible {
      prove every other in writer.publishers {
        @has(Membership { id: other, role: :publisher, version: writer.version })
      }

      fail :conflict(writer.version, incompatible.mismatches)
    }

    conversions.push(Frozen.of(planned))
  }

  if @readers.size >= max_versions { fail :too_many_versions }
  for i in 0..@writers.size { @writers[i].conversions.push(conversions[i]) }
  @readers.push(Reader { version, subscribers: [id] })
}

// Does nothing if the client isn't here.
pub fn Topic.remove(edit self, id: ClientId) {
  // It's gone, and everyone else is still here with the same version.
  claim every member: Membership { @has(member) == ((old self).has(member) and member.id != id) }
  claim has_no_new_origins(self, old self)

  @remove_publisher(id)
  @remove_subscriber(id)
}

fn Topic.remove_publisher(edit self, id: ClientId) {
  claim every member: Membership {
    @has(member) == ((old self).has(member) and not (member.id == id and member.role == :publisher))
  }

  claim has_no_new_origins(self, old self)

  at = @writers.find_where(writer => writer.publishers.has(id)) else return
  @writers[at].publishers.swap_remove(id)
  if @writers[at].publishers.is_empty() { _ = @writers.remove(at) }
}

fn Topic.remove_subscriber(edit self, id: ClientId) {
  claim every member: Membership {
    @has(member)
      == ((old self).has(member) and not (member.id == id and member.role == :subscriber))
  }

  claim has_no_new_origins(self, old self)

  at = @readers.find_where(reader => reader.subscribers.has(id)) else return
  @readers[at].subscribers.retain(subscriber => subscriber != id)
  if not @readers[at].subscribers.is_empty() { return }
  _ = @readers.remove(at)
  for i in 0..@writers.size { _ = @writers[i].conversions.remove(at) }
}

// An event in one reader's version, and who it's for.
pub data Delivery { subscribers: List<ClientId>, line: Line }

// An event's lines would take more memory than the broker can spare.
pub data NoRoom {}

// Whether this is the line that a reader should get for what a writer sent.
pub spec fn carries(line: Line, sent: Value, writer: Type, reader: Type) -> Bool {
  any got: Value {
    fits(got, reader) and is_faithful(sent, writer, got, reader) and is_line_of(line, got, reader)
  }
}

spec fn is_line_of(line: Line, value: Value, its_type: Type) -> Bool {
  line.value.bytes == "event ".bytes + json_of(value, its_type) + ['\n']
}

pub fn line_for(planned: Conversion, sent: Value) -> Line {
  proved require fits(sent, planned.writer.value)
  claim carries(result, sent, planned.writer.value, planned.reader.value)

  value = planned.convert(sent)
  line = Frozen.of("event {event.written(value, planned.reader.value)}\n")
  line
}

spec fn total_size(deliveries: [Delivery]) -> Int {
  deliveries.sum(delivery => delivery.line.value.size)
}

// Whether these are right for the topic's first readers, however many they are.
spec fn Topic.is_due(self, deliveries: [Delivery], sent: Value, writer: Type) -> Bool {
  deliveries.size <= @readers.size and every i in 0..deliveries.size {
    deliveries[i].subscribers == @readers[i].subscribers
      and carries(deliveries[i].line, sent, writer, @readers[i].version.value)
  }
}

// Whether the lines for this event come to more than `room` bytes.
pub spec fn Topic.outgrows(self, room: Int, sent: Value, writer: Type) -> Bool {
  any first: List<Delivery> { @is_due(first, sent, writer) and total_size(first) > room }
}

pub spec fn Topic.subscribers(self) -> [ClientId] {
  @readers.flat_map(reader => reader.subscribers)
}

pub fn Topic.subscriber_ids(self) -> List<ClientId> {
  @readers.flat_map(reader => reader.subscribers)
}

pub fn Topic.subscribers_of(self, version: Frozen<Type>) -> List<ClientId> {
  @readers.first_where(reader => reader.version == version)?.subscribers else []
}

fn Topic.writer_of(self, publisher: ClientId) -> read Writer {
  @writers.first_where(each => each.publishers.has(publisher))
    else panic("a publisher is on its topic until its connection ends")
}

pub fn Topic.origin_of(self, publisher: ClientId) -> Origin {
  claim @has_origin(result)
  claim @has(Membership { id: publisher, role: :publisher, version: result.version })
  claim every sender: Membership {
    if @has(sender) and sender.id == publisher and sender.role == :publisher {
      sender.version == result.version
    }
  }

  writer = @writer_of(publisher)
  Origin { tag: writer.tag, version: writer.version }
}

// Reads an event from one of this topic's publishers, and converts it for each reader. The lines
// may take up to `room` bytes in all.
pub fn Topic.deliveries(self, publisher: ClientId, source: Str, room: Size) -> List<Delivery>
    fails Misfit | NoRoom {
  claim if succeeds { result.size == @readers.size and total_size(result) <= room }
  claim if succeeds {
    every i in 0..result.size { result[i].subscribers == @readers[i].subscribers }
  }

  claim if succeeds {
    result.flat_map(delivery => delivery.subscribers) == @subscribers()
  }

  claim every sender: Membership {
    if @has(sender) and sender.id == publisher and sender.role == :publisher {
      (fails Misfit) == not (event.read(source, sender.version.value) succeeds)
        and if event.read(source, sender.version.value) returns sent {
          (if succeeds { @is_due(result, sent, sender.version.value) })
            and (if fails NoRoom { @outgrows(room, sent, sender.version.value) })
        }
    }
  }

  claim if succeeds {
    every delivery in result {
      every id in delivery.subscribers { @has_client(id) }
    }
  }

  claim Conversion.convert.calls.size <= @readers.size

  prove every reader in @readers {
    every id in reader.subscribers {
      @has(Membership { id, role: :subscriber, version: reader.version })
    }
  }

  writer = @writer_of(publisher)
  sent = event.read(source, writer.version.value)
  var deliveries = List<Delivery>(), size = 0
  for i, reader in @readers {
    invariant deliveries.size == i and @is_due(deliveries, sent, writer.version.value)
    invariant size == total_size(deliveries) and size <= room

    line = line_for(writer.conversions[i].value, sent)
    size += line.value.size
    deliveries.push(Delivery { subscribers: reader.subscribers, line })
    prove @is_due(deliveries, sent, writer.version.value)
    if size > room { fail NoRoom {} }
  }

  deliveries
}

// `subscribers` lists each of the topic's subscribers once, and nobody else.
pub proof fn Topic.lists_each_subscriber_once(self) {
  claim has_no_repeats(@subscribers())
  claim every id: ClientId {
    @subscribers().has(id)
      == any version: Frozen<Type> { @has(Membership { id, role: :subscriber, version }) }
  }

  first_readers_have_no_repeats(self, @readers.size)
}

proof fn first_readers_have_no_repeats(topic: Topic, count: Int) {
  require 0 <= count <= topic.readers.size
  claim has_no_repeats(topic.readers[..count].flat_map(reader => reader.subscribers))

  if count > 0 { first_readers_have_no_repeats(topic, count - 1) }
}
