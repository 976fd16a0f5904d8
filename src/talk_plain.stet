// A plain subscriber's connection, which writes the lines from its outbox.
part of talk

fn serve_plain(edit connection: listener.Connection, member: Member) {
  connection.idle_timeout = forever
  send_output(connection, member, PlainTransfer([Frozen.of("ok\n")]))
  send_events(edit connection, member) catch listener.EndReason.draining {
    // The broker is shutting down, but publishers were told that these were accepted.
    while send_batch(edit connection, member) {}
  }
}

fn send_events(edit connection: listener.Connection, member: Member) {
  loop {
    _ = send_batch(edit connection, member)
    connection.mark_idle()
    _ = connection.read_line_or(
      max_line_size,
      broker.output_notice(member.id),
      () => has_output(member.id),
    ) else continue
    fail refusals.bad_command("a subscriber only listens")
  }
}

// Returns false if nothing was waiting.
fn send_batch(edit connection: listener.Connection, member: Member) -> Bool {
  // The lines that it takes from the outbox are sent once, as they are.
  claim shared_state.change.calls.size <= 1
  claim before send_output(to, _, output) {
    last Broker.take_lines(_, id) returned batch
      and id == member.id
      and batch is :events(lines)
      and to.socket == (old connection).socket
      and output.unsent() == lines.flat_map(line => line.value.bytes)
  }

  claim if succeeds {
    last Broker.take_lines returned batch
      and batch is :events(lines)
      and result == not lines.is_empty()
      and send_output.calls.size == Int(result)
  }

  claim never uses network.io except [send_output]

  match shared_state.change(Shared, (state, _) => state.take_lines(member.id)) {
    :events([]) => return false
    :events(lines) => send_output(connection, member, PlainTransfer(lines))
    :cut_off => fail refusals.too_slow()
  }

  true
}

fn send_output(connection: listener.Connection, member: Member, take output: PlainTransfer) {
  // The socket takes all of it, once and in order, however many writes that needs.
  claim before Net.write_some(socket, _) { socket == connection.socket }
  claim if succeeds { transfer.sent() == (old output).unsent() }

  loop {
    invariant transfer.sent() + output.unsent() == (old output).unsent()

    if not output.write_some(connection.socket) { fail listener.EndReason.aborted }
    if output.is_done() { return }
    transfer.wait_for_room(connection.socket)

    // Any input means that it's leaving, since a plain subscriber only listens.
    has_left = connection.buffered_size() > 0 or Net.peek(connection.socket) is not :quiet
    if has_left or is_cut_off(member.id) { output.allow_timeout() }
  }
}
