// Reads a named subscriber's acks.
part of talk

// Takes acks between the pieces of a write. The listener only times a line while it's waiting for
// one, which this never does, so it keeps the time itself.
type AckReader { id: ClientId, heard_at: MonotonicTime }

fn AckReader.new(id: ClientId) -> AckReader { AckReader { id, heard_at: Clock.monotonic() } }

// Takes the lines that have arrived, without waiting for more.
fn AckReader.take_arrived(edit self, edit connection: listener.Connection) {
  var respondent = broker.Respondent(@id)
  take_buffered_acks(edit connection, @id)
  while Net.peek(connection.socket) is not :quiet {
    size_before = connection.buffered_size()
    connection.fill_buffer()  // This lets others run, so a flood of acks holds nobody up.
    size_read = connection.buffered_size() - size_before
    take_buffered_acks(edit connection, @id)
    respondent.took_some(size_read)
    @heard_at = Clock.monotonic()
  }

  respondent.took_all()
}

fn AckReader.has_line_timed_out(self, connection: listener.Connection) -> Bool {
  connection.buffered_size() > 0 and Clock.monotonic() - @heard_at >= line_timeout
}

// A line that's too long is read even without its end, which refuses it.
fn take_buffered_acks(edit connection: listener.Connection, id: ClientId) {
  while connection.buffered().has('\n') or connection.buffered_size() > max_line_size + 1 {
    acknowledge(id, read_command(edit connection))
  }
}

fn acknowledge(id: ClientId, line: Str) fails Refused | Ended {
  ("ack", digits) = split_word(line) else fail refusals.bad_command("expected ack")
  number = Int.of(digits.to_u64() else fail refusals.bad_ack()) else fail refusals.bad_ack()
  if number <= shared_state.read(Shared, state => state.subscription(id).acknowledged) { return }
  shared_state.change(Shared, (state, _) => state.acknowledge(id, number)) catch _ {
    fail refusals.bad_ack()
  }

  check_not_ended(id)
}
