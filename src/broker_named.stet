// The changes to named subscriptions. Each is one client of its topic, with one id, from its first
// connection until it's forgotten.
part of broker

pub data InUse {}
pub data Unknown {}

// Memory is too short for a new subscription, or for a change of version.
pub data NoRoomToJoin {}

// `waiting` is none for a subscription that was just created.
pub data Resumed { id: ClientId, waiting: Int? }

spec fn Broker.find(self, topic_name: Str, name: Str) -> Subscription? {
  @subscriptions.get(try @named.get((topic_name, name)))
}

spec fn Broker.is_in_use(self, topic_name: Str, name: Str) -> Bool {
  @named.get((topic_name, name)) is some(id) and @links.has(id)
}

spec fn is_unchanged(after: Broker, before: Broker) -> Bool {
  has_same_members(after, before) and every id: ClientId { has_same_events(after, before, id) }
}

// Whether this client is on that topic in just this way, and nobody else has come, gone or changed.
spec fn has_only_placed(
  after: Broker,
  before: Broker,
  topic_name: Str,
  id: ClientId,
  version: Frozen<Type>,
) -> Bool {
  has_same_events_except(after, before, id) and every name: Text {
    every member: Membership {
      after.has(name, member)
        == if member.id == id {
          name == topic_name and member.role == :subscriber and member.version == version
        } else {
          before.has(name, member)
        }
    }
  }
}

spec fn Broker.would_break(self, topic_name: Str, reader: Frozen<Type>) -> Bool {
  any other: Membership {
    @has(topic_name, other) and would_clash(:subscriber, reader.value, other)
  }
}

// A return in the same version needs no room.
pub fn Broker.resume(
  edit self,
  topic_name: Str,
  name: Str,
  version: Frozen<Type>,
  has_room: Bool,
) -> Resumed fails InUse | NoRoomToJoin | Refusal | Unreadable {
  spec found = (old self).find(topic_name, name)
  spec was_in_use = (old self).is_in_use(topic_name, name)

  // The version that it left with is never refused, even with no room.
  claim if found is some(before) and not was_in_use and before.version == version { succeeds }

  claim (fails InUse) == was_in_use
  claim if fails NoRoomToJoin(_) { not has_room }
  claim if fails Refusal.conflict(_, _) { (old self).would_break(topic_name, version) }
  claim if fails Unreadable(oldest) {
    found is some(before) and before.is_oldest_unreadable(version, oldest)
  }

  claim if fails { is_unchanged(self, old self) }

  // It carries on from its oldest unacknowledged event, in the version that it asked for.
  claim if succeeds {
    has_only_placed(self, old self, topic_name, result.id, version)
  }

  claim if succeeds {
    @named.get((topic_name, name)) == some(result.id)
      and @subscriptions.get(result.id) is some(after)
      and @links.has(result.id)
      and after.version == version
      and after.position == after.acknowledged
      and not after.is_told
      and match found {
        some(before) => has_same_place(after, before)
          and result.waiting is some(count)
          and count == before.newest - before.acknowledged
        none => after.history == [] and not after.is_cut_off and result.waiting is none
      }
  }

  id = @id_of(topic_name, name) else {
    if not has_room { fail NoRoomToJoin {} }
    created = @admit(:named(name), topic_name, version)
    @connect(created)
    return Resumed { id: created, waiting: none }
  }

  if @is_connected(id) { fail InUse {} }
  if @subscriptions.at(id).version != version {
    if not has_room { fail NoRoomToJoin {} }
    @change_version(id, version)
  }

  @connect(id)
  Resumed { id, waiting: @subscriptions.at(id).waiting_count() }
}

fn Broker.id_of(self, topic_name: Str, name: Str) -> ClientId? { @named.get((topic_name, name)) }

fn Broker.is_connected(self, id: ClientId) -> Bool { @links.has(id) }

fn Broker.connect(edit self, id: ClientId) {
  @subscriptions.at_to_edit(id).rewind()
  @links.put(id, Link(@subscriptions.at(id).version))
}

fn Broker.change_version(edit self, id: ClientId, version: Frozen<Type>)
    fails Refusal | Unreadable {
  proved require @subscriptions.has(id)
  spec before = (old @subscriptions).get(id) else Subscription("", version, old @max_backlog)
  spec its_topic = (old @topic_names).get(id) else ""

  claim if fails Refusal.conflict(_, _) { (old self).would_break(its_topic, version) }
  claim if fails Unreadable(oldest) { before.is_oldest_unreadable(version, oldest) }
  claim if fails { is_unchanged(self, old self) }
  claim identical(@named, old @named) and identical(@links, old @links)
  claim if succeeds { has_only_placed(self, old self, its_topic, id, version) }
  claim if succeeds {
    @subscriptions.get(id) is some(after)
      and after.version == version
      and has_same_place(after, before)
  }

  topic_name = @topic_names.at(id)
  var rejoined = copy @topics.at(topic_name)
  rejoined.remove(id)
  rejoined.add_subscriber(id, version) catch refusal {
    // As for any newcomer, being incompatible is reported before the limit on versions.
    if refusal is :too_many_versions { _ = @subscriptions.at(id).conversions_to(version) }
    fail refusal
  }

  @subscriptions.at_to_edit(id).change_version(version)
  prove rejoined.has(Membership { id, role: :subscriber, version })
  prove every other: ClientId {
    if @topics.at(topic_name).has_client(other) { rejoined.has_client(other) }
  }

  @topics.put(topic_name, rejoined)
}

// This is safe to repeat, as a cleanup has to be. It removes a row, so it's allowed however short
// memory is.
pub fn Broker.disconnect(edit self, id: ClientId) {
  claim not @links.has(id) and identical(@subscriptions, old @subscriptions)
  claim has_same_members(self, old self) and has_same_events_except(self, old self, id)

  @links.remove(id)
}

// Returns how many events were dropped.
pub fn Broker.forget(edit self, topic_name: Str, name: Str) -> Int fails InUse | Unknown {
  spec found = (old self).find(topic_name, name)
  claim (fails Unknown) == (found is none)
  claim (fails InUse) == (old self).is_in_use(topic_name, name)
  claim if fails { is_unchanged(self, old self) }

  // Just that subscription is gone.
  claim if succeeds {
    found is some(its)
      and result == its.newest - its.acknowledged
      and @find(topic_name, name) is none
  }

  claim if succeeds and (old @named).get((topic_name, name)) is some(gone) {
    has_same_events_except(self, old self, gone) and every other: Text {
      every member: Membership {
        @has(other, member) == ((old self).has(other, member) and member.id != gone)
      }
    }
  }

  id = @id_of(topic_name, name) else fail Unknown {}
  if @is_connected(id) { fail InUse {} }
  count = @subscriptions.at(id).waiting_count()
  @remove_client(id)
  count
}

pub fn Broker.subscription(self, id: ClientId) -> read Subscription { @subscriptions.at(id) }

pub fn Broker.take_run(edit self, id: ClientId) -> Batch<Run> {
  claim (old @subscriptions).get(id) is some(before)
    and @subscriptions.get(id) is some(after)
    and subscription.is_after_take(after, before, result)
  claim has_same_members(self, old self) and has_same_events_except(self, old self, id)
  claim has_same_connections(self, old self)

  @subscriptions.at_to_edit(id).take_run()
}

pub fn Broker.acknowledge(edit self, id: ClientId, number: Int) fails NotDelivered {
  claim (old @subscriptions).get(id) is some(before)
    and @subscriptions.get(id) is some(after)
    and fails == (number > before.delivered)
    and if fails {
      identical(after, before)
    } else {
      subscription.is_after_ack(after, before, number)
    }

  claim has_same_members(self, old self) and has_same_events_except(self, old self, id)
  claim has_same_connections(self, old self)

  @subscriptions.at_to_edit(id).acknowledge(number)
}

// Each version in which an event that's waiting on this topic was sent.
fn Broker.held_versions(self, topic_name: Str) -> List<Origin> {
  its_topic = @topics.get(topic_name) else return []
  var held = List<Origin>()
  for id in its_topic.subscriber_ids() {
    holder = @subscriptions.get(id) else continue
    for hold in holder.holds {
      if not held.any(origin => origin.tag == hold.origin.tag) { held.push(hold.origin) }
    }
  }

  held
}

// The first name of those who read this version, if all of them are absent subscriptions.
pub fn Broker.absent_reader(self, topic_name: Str, version: Frozen<Type>) -> Text? {
  var names = List<Text>()
  for id in (try @topics.get(topic_name)).subscribers_of(version) {
    reader = try @subscriptions.get(id)
    if @is_connected(id) { return none }
    names.push(reader.name)
  }

  names.min()
}
