// The changes to named subscriptions. Each is one client of its topic, with one id, from its first
// connection until it's forgotten.
part of broker

pub data InUse {}
pub data Unknown {}

// `waiting` is none for a subscription that was just created.
pub data Resumed { id: ClientId, waiting: Int? }

// A return in the same version needs no room.
pub fn Broker.resume(
  edit self,
  topic_name: Str,
  name: Str,
  version: Frozen<Type>,
  room: Size,
) -> Resumed fails InUse | NoRoom | Refusal | Unreadable {
  id = @id_of(topic_name, name) else {
    if room == 0 { fail NoRoom {} }
    return Resumed { id: @create(topic_name, name, version), waiting: none }
  }

  if @subscriptions.at(id).is_connected { fail InUse {} }
  if @subscriptions.at(id).version != version {
    if room == 0 { fail NoRoom {} }
    @change_version(id, version)
  }

  @subscriptions.at_to_edit(id).connect()
  Resumed { id, waiting: @subscriptions.at(id).waiting_count() }
}

fn Broker.id_of(self, topic_name: Str, name: Str) -> ClientId? { @named.get((topic_name, name)) }

fn Broker.create(edit self, topic_name: Str, name: Str, version: Frozen<Type>) -> ClientId
    fails Refusal {
  id = @admit(:subscriber, topic_name, version)
  var created = Subscription(name, version)
  created.connect()
  @outboxes.remove(id)
  @subscriptions.put(id, created)
  @named.put((topic_name, name), id)
  id
}

fn Broker.change_version(edit self, id: ClientId, version: Frozen<Type>)
    fails Refusal | Unreadable {
  topic_name = @topic_names.at(id)
  var rejoined = copy @topics.at(topic_name)
  rejoined.remove(id)
  rejoined.add_subscriber(id, version) catch refusal {
    // As for any newcomer, being incompatible is reported before the limit on versions.
    if refusal is :too_many_versions { _ = @subscriptions.at(id).conversions_to(version) }
    fail refusal
  }

  @subscriptions.at_to_edit(id).change_version(version)
  @topics.put(topic_name, rejoined)
}

// This is safe to repeat, as a cleanup has to be.
pub fn Broker.disconnect(edit self, id: ClientId) { @subscriptions.at_to_edit(id).disconnect() }

// Returns how many events were dropped.
pub fn Broker.forget(edit self, topic_name: Str, name: Str) -> Int fails InUse | Unknown {
  id = @id_of(topic_name, name) else fail Unknown {}
  if @subscriptions.at(id).is_connected { fail InUse {} }
  count = @subscriptions.at(id).waiting_count()
  @remove_client(id)
  count
}

pub fn Broker.subscription(self, id: ClientId) -> read Subscription { @subscriptions.at(id) }

pub fn Broker.take_run(edit self, id: ClientId) -> Run { @subscriptions.at_to_edit(id).take_run() }

pub fn Broker.acknowledge(edit self, id: ClientId, number: Int) fails NotDelivered {
  @subscriptions.at_to_edit(id).acknowledge(number)
}

// Each version in which an event that's waiting on this topic was sent.
fn Broker.held_versions(self, topic_name: Str) -> List<Origin> {
  its_topic = @topics.get(topic_name) else return []
  var held = List<Origin>()
  for id in its_topic.subscriber_ids() {
    holder = @subscriptions.get(id) else continue
    for hold in holder.holds {
      if not held.any(origin => origin.tag == hold.origin.tag) { held.push(hold.origin) }
    }
  }

  held
}

// The first name of those who read this version, if all of them are absent subscriptions.
pub fn Broker.absent_reader(self, topic_name: Str, version: Frozen<Type>) -> Text? {
  var names = List<Text>()
  for id in (try @topics.get(topic_name)).subscribers_of(version) {
    reader = try @subscriptions.get(id)
    if reader.is_connected { return none }
    names.push(reader.name)
  }

  names.min()
}
