// An ack counts before any event that's sent after it has arrived, but it comes on another socket,
// which may not have been read yet. So before an event that could cut a subscription off, its
// publisher holds a roll call. A connection answers once it has taken the acks that had arrived.
//
// Calls are numbered, and an answer to one covers all that came before it. This file has both
// sides.
part of broker

// The most that Linux lets wait in a socket by default. Once that much has been read, so has all
// that had arrived before, even if the client never stops sending.
const max_unread = 32 * sizes.mib

// A connection whose write is stuck wakes for a roll call, but not for each event.
const roll_called = tasks.Notify.new()
const roll_answered = tasks.Notify.new()

// A subscription's connection. `answered` is the number of the last roll call that it answered.
data Link { version_size: Size, answered: Int = 0 }

fn Link.new(version: Frozen<Type>) -> Link {
  Link { version_size: declaration.written(version.value).size }
}

// The publisher's side.

// The call for one event. Most events need none, so it has no number until it has been started.
pub type RollCall {
  publisher: ClientId,
  version_size: Size,
  source_size: Size,
  number: Int? = none,
}

// `version_size` is the publisher's.
pub fn RollCall.new(publisher: ClientId, version_size: Size, source: Str) -> RollCall {
  RollCall { publisher, version_size, source_size: source.size }
}

// Returns false at once if there's nobody to wait for. Otherwise it returns true once some
// connection has answered or has ended, and has to be called again.
pub fn RollCall.wait_for_an_answer(edit self) -> Bool fails tasks.CancelReason {
  unheard = shared_state.read(Shared, state => state.unheard(self))
  if unheard.is_empty() { return false }
  if @number is none {
    @number = shared_state.change(Shared, (state, _) => state.start_roll_call())
  }

  for id in unheard {
    output_notice(id).wake_all()
    roll_called.derive(Int(id)).wake_all()
  }

  _ = roll_answered.wait()
  if tasks.cancel_reason() is some(reason) { fail reason }
  true
}

// The subscriptions that haven't answered this call, and whose acks could decide whether they keep
// the event.
fn Broker.unheard(self, call: RollCall) -> List<ClientId> {
  if @links.is_empty() { return [] }
  @topics.at(@topic_names.at(call.publisher)).subscriber_ids().filter(id => {
    link = @links.get(id) else return false
    if call.number is some(number) and link.answered >= number { return false }
    line_weight = sizes.max_weight_of(call.source_size, call.version_size + link.version_size)
    @subscriptions.at(id).may_need_acks(line_weight, call.source_size)
  })
}

// Returns its number.
fn Broker.start_roll_call(edit self) -> Int {
  claim identical(self, Broker { ..old self, roll_calls_held: result })

  @roll_calls_held += 1
  @roll_calls_held
}

// The subscription's side.

// An idle connection is woken by its `output_notice`, and then asks this.
pub fn has_call_to_answer(id: ClientId) -> Bool {
  shared_state.read(Shared, state => state.links.at(id).answered < state.roll_calls_held)
}

// A stuck connection waits in this, which cancels the wait if it's called.
pub fn wait_unless_called(id: ClientId, wait: concurrent fn()) {
  tasks.cancel_on_wake(roll_called.derive(Int(id)), wait)
}

// Answers for a connection while it takes the acks that have arrived.
pub type Respondent {
  id: ClientId,
  call: Int,            // the latest, when it began to count
  size_taken: Int = 0,  // since then
}

pub fn Respondent.new(id: ClientId) -> Respondent { Respondent { id, call: latest_call() } }

// Call this after taking the acks in `size` more bytes of input.
pub fn Respondent.took_some(edit self, size: Int) {
  @size_taken += size
  if @size_taken < max_unread { return }
  answer(@id, @call)
  self = Respondent(@id)
}

// Call this once no input is waiting.
pub fn Respondent.took_all(self) { answer(@id, latest_call()) }

// Call this once a subscription has been disconnected, since nobody need wait for it now.
pub fn recheck_roll_calls() { roll_answered.wake_all() }

fn latest_call() -> Int { shared_state.read(Shared, state => state.roll_calls_held) }

fn answer(id: ClientId, call: Int) {
  if shared_state.read(Shared, state => state.links.at(id).answered >= call) { return }
  shared_state.change(Shared, (state, _) => state.answer(id, call))
  roll_answered.wake_all()
}

fn Broker.answer(edit self, id: ClientId, call: Int) {
  claim identical(self, Broker { ..old self, links: @links })
  claim has_same_connections(self, old self)

  @links.at_to_edit(id).answered = call
}
