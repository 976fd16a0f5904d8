// A named subscriber's connection, which writes its events and takes its acks.
part of talk

fn serve_named(edit connection: listener.Connection, take presence: Presence) {
  connection.idle_timeout = forever
  var output = NamedTransfer.of_message(presence.greeting)
  {
    exchange(edit connection, edit output, presence.id) catch ending {
      if ending is not listener.EndReason.aborted { finish(connection.socket, output, presence) }
      fail ending
    }
  } catch Ended(_) {}
}

// The subscription becomes absent at once, but its last line mustn't be left half written, and a
// cut mustn't go untold.
fn finish(socket: net.ConnId, take output: NamedTransfer, take presence: Presence) {
  is_due_notice =
    shared_state.read(Shared, state => state.subscription(presence.id).is_due_notice())
  _ = take presence
  write_last(socket, output)
  if is_due_notice { write_last(socket, notice()) }
}

fn write_last(socket: net.ConnId, take output: NamedTransfer) {
  output.allow_timeout()
  loop {
    if not output.write_some(socket) { fail listener.EndReason.aborted }
    if output.is_done() { return }
    transfer.wait_for_room(socket)
  }
}

// This takes acks even while a write is stuck. Otherwise each side could wait for the other to
// read, or a subscription could be cut off for events that it had acknowledged.
fn exchange(edit connection: listener.Connection, edit output: NamedTransfer, id: ClientId) {
  var heard_at = Clock.monotonic()
  loop {
    if is_cut_off(id) { output.allow_timeout() }
    is_open = write_for_a_turn(connection.socket, edit output, id)
    if take_acks(edit connection, id) { heard_at = Clock.monotonic() }
    if not is_open { fail listener.EndReason.aborted }
    if output.is_done() {
      wait_for_work(edit connection, id)
      heard_at = Clock.monotonic()
      output = transfer_of(take_events(id))
    } else if connection.buffered_size() > 0 and Clock.monotonic() - heard_at >= line_timeout {
      fail listener.EndReason.idle  // The listener only times a line while it's waiting for one.
    } else {
      broker.wait_unless_called(id, () => transfer.wait_for_room_or_input(connection.socket))
      if tasks.is_canceled() { fail listener.EndReason.aborted }
    }
  }
}

// Publishers may add any amount while acks are read, so to keep up, this writes all the ready-made
// lines that the socket will take. Returns false if the connection has to end.
fn write_for_a_turn(socket: net.ConnId, edit output: NamedTransfer, id: ClientId) -> Bool {
  var work = 0
  while output.write_some(socket) {
    if not output.is_done() or not has_output(id) { return true }
    if work >= max_work_per_turn { return tasks.sleep(0s) is :woke }
    batch = take_events(id)
    if batch is :events(run) { work += run.work }
    output = transfer_of(batch)
  }

  false
}

// Takes the lines that have arrived, without waiting for more. Returns whether anything new had.
fn take_acks(edit connection: listener.Connection, id: ClientId) -> Bool {
  var has_heard = false, respondent = broker.Respondent(id)
  take_buffered_acks(edit connection, id)
  while Net.peek(connection.socket) is not :quiet {
    size_before = connection.buffered_size()
    connection.fill_buffer()  // This lets others run, so a flood of acks holds nobody up.
    size_read = connection.buffered_size() - size_before
    take_buffered_acks(edit connection, id)
    respondent.took_some(size_read)
    has_heard = true
  }

  respondent.took_all()
  has_heard
}

// A line that's too long is read even without its end, which refuses it.
fn take_buffered_acks(edit connection: listener.Connection, id: ClientId) {
  while connection.buffered().has('\n') or connection.buffered_size() > max_line_size + 1 {
    acknowledge(id, read_command(edit connection))
  }
}

fn take_events(id: ClientId) -> Batch<Run> fails Ended {
  check_not_ended(id)
  shared_state.change(Shared, (state, _) => state.take_run(id))
}

fn transfer_of(take batch: Batch<Run>) -> NamedTransfer {
  match take batch {
    :events(run) => NamedTransfer.of_run(run)
    :cut_off => notice()
  }
}

fn notice() -> NamedTransfer { NamedTransfer.of_message(refusals.too_slow().lines()) }

// The subscription was cut off, and none of its events is left waiting.
data Ended {}

fn check_not_ended(id: ClientId) fails Ended {
  if shared_state.read(Shared, state => state.subscription(id).has_ended()) { fail Ended {} }
}

// Waits until there's something to send or a roll call to answer, or an ack has been taken.
fn wait_for_work(edit connection: listener.Connection, id: ClientId) {
  connection.mark_idle()
  line = connection.read_line_or(
    max_line_size,
    broker.output_notice(id),
    () => has_output(id) or broker.has_call_to_answer(id),
  ) catch listener.EndReason.draining {
    // The broker is shutting down, but publishers were told that these were accepted.
    if has_output(id) { return }
    fail listener.EndReason.draining
  }

  if line is some(bytes) { acknowledge(id, as_command(bytes)) }
}

fn acknowledge(id: ClientId, line: Str) fails Refused | Ended {
  ("ack", digits) = split_word(line) else fail refusals.bad_command("expected ack")
  number = Int.of(digits.to_u64() else fail refusals.bad_ack()) else fail refusals.bad_ack()
  if number <= shared_state.read(Shared, state => state.subscription(id).acknowledged) { return }
  shared_state.change(Shared, (state, _) => state.acknowledge(id, number)) catch _ {
    fail refusals.bad_ack()
  }

  check_not_ended(id)
}
