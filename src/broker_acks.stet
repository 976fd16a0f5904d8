// An ack counts before any event that's sent after it has arrived, but it comes on another socket,
// which may not have been read yet. So before an event that could cut a subscription off, its
// publisher holds a roll call. A connection answers once it has taken the acks that had arrived.
part of broker

// A subscription's connection. `answered` is the number of the last roll call that it answered.
data Link { version_size: Size, answered: Int = 0 }

fn Link.new(version: Frozen<Type>) -> Link {
  Link { version_size: declaration.written(version.value).size }
}

pub fn Broker.roll_calls(self) -> Int { @roll_calls_held }

// Returns its number.
pub fn Broker.start_roll_call(edit self) -> Int {
  claim identical(self, Broker { ..old self, roll_calls_held: result })

  @roll_calls_held += 1
  @roll_calls_held
}

pub fn Broker.has_answered(self, id: ClientId, call: Int) -> Bool { @links.at(id).answered >= call }

pub fn Broker.answer(edit self, id: ClientId, call: Int) {
  claim identical(self, Broker { ..old self, links: @links })
  claim has_same_connections(self, old self)

  @links.at_to_edit(id).answered = call
}

// The subscriptions that haven't answered this call, and whose acks could decide whether they keep
// the event. `version_size` is the publisher's.
pub fn Broker.unheard(
  self,
  publisher: ClientId,
  version_size: Size,
  source: Str,
  call: Int,
) -> List<ClientId> {
  if @links.is_empty() { return [] }
  @topics.at(@topic_names.at(publisher)).subscriber_ids().filter(id => {
    link = @links.get(id) else return false
    line_weight = sizes.max_weight_of(source.size, version_size + link.version_size)
    link.answered < call and @subscriptions.at(id).may_need_acks(line_weight, source.size)
  })
}
