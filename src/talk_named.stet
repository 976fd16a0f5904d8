// A named subscriber's connection, which writes its events while talk_acks.stet reads its acks.
part of talk

fn serve_named(edit connection: listener.Connection, take presence: Presence) {
  connection.idle_timeout = forever
  var output = NamedTransfer.of_message(presence.greeting)
  {
    send_runs(edit connection, edit output, presence.id) catch ending {
      if ending is not listener.EndReason.aborted { finish(connection.socket, output, presence) }
      fail ending
    }
  } catch Ended(_) {}
}

// The subscription becomes absent at once, but its last line mustn't be left half written, and a
// cut mustn't go untold.
fn finish(socket: net.ConnId, take output: NamedTransfer, take presence: Presence) {
  is_due_notice =
    shared_state.read(Shared, state => state.subscription(presence.id).is_due_notice())
  _ = take presence
  write_last(socket, output)
  if is_due_notice { write_last(socket, notice()) }
}

fn write_last(socket: net.ConnId, take output: NamedTransfer) {
  output.allow_timeout()
  loop {
    if not output.write_some(socket) { fail listener.EndReason.aborted }
    if output.is_done() { return }
    transfer.wait_for_room(socket)
  }
}

// When this fails, `output` has what's left of the write that was under way.
fn send_runs(edit connection: listener.Connection, edit output: NamedTransfer, id: ClientId) {
  loop {
    write_while_taking_acks(edit connection, edit output, id)
    wait_for_work(edit connection, id)
    output = transfer_of(take_events(id))
  }
}

// Returns once `output` is done. It takes acks even while the write is stuck, or each side could
// wait for the other to read, and a subscription could be cut off for events that it had
// acknowledged.
fn write_while_taking_acks(
  edit connection: listener.Connection,
  edit output: NamedTransfer,
  id: ClientId,
) {
  var acks = AckReader(id)
  loop {
    is_open = write_for_a_turn(connection.socket, edit output, id)
    acks.take_arrived(edit connection)  // They count even if the write has failed.
    if not is_open { fail listener.EndReason.aborted }
    if output.is_done() { return }
    if acks.has_line_timed_out(connection) { fail listener.EndReason.idle }
    wait_while_stuck(connection.socket, id)
  }
}

// Publishers may add any amount while acks are read, so to keep up, this writes all the ready-made
// lines that the socket will take. Returns false if the connection has to end.
fn write_for_a_turn(socket: net.ConnId, edit output: NamedTransfer, id: ClientId) -> Bool {
  if is_cut_off(id) { output.allow_timeout() }
  var work = 0
  while output.write_some(socket) {
    if not output.is_done() or not has_output(id) { return true }
    if work >= max_work_per_turn { return tasks.sleep(0s) is :woke }
    batch = take_events(id)
    if batch is :events(run) { work += run.work }
    output = transfer_of(batch)
  }

  false
}

fn wait_while_stuck(socket: net.ConnId, id: ClientId) fails listener.EndReason {
  broker.wait_unless_called(id, () => transfer.wait_for_room_or_input(socket))
  if tasks.is_canceled() { fail :aborted }
}

// Waits until there's something to send or a roll call to answer, or an ack has been taken.
fn wait_for_work(edit connection: listener.Connection, id: ClientId) {
  connection.mark_idle()
  line = connection.read_line_or(
    max_line_size,
    broker.output_notice(id),
    () => has_output(id) or broker.has_call_to_answer(id),
  ) catch listener.EndReason.draining {
    // The broker is shutting down, but publishers were told that these were accepted.
    if has_output(id) { return }
    fail listener.EndReason.draining
  }

  if line is some(bytes) { acknowledge(id, as_command(bytes)) }
}

fn take_events(id: ClientId) -> Batch<Run> fails Ended {
  check_not_ended(id)
  shared_state.change(Shared, (state, _) => state.take_run(id))
}

fn transfer_of(take batch: Batch<Run>) -> NamedTransfer {
  match take batch {
    :events(run) => NamedTransfer.of_run(run)
    :cut_off => notice()
  }
}

fn notice() -> NamedTransfer { NamedTransfer.of_message(refusals.too_slow().lines()) }

// The subscription was cut off, and none of its events is left waiting.
data Ended {}

fn check_not_ended(id: ClientId) fails Ended {
  if shared_state.read(Shared, state => state.subscription(id).has_ended()) { fail Ended {} }
}
