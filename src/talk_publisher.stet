// A publisher's connection, which answers each `send`.
part of talk

// Publishers line up here after a burst.
pub shared port Turn = semaphore.Semaphore

fn serve_publisher(edit connection: listener.Connection, member: Member) {
  connection.idle_timeout = forever  // A topic may be quiet. TCP keepalive drops a dead client.
  connection.send("ok\n")
  var allowance: Allowance? = none
  loop {
    connection.mark_idle()
    if connection.buffered_size() == 0 { allowance = none }  // The buffer stays large until then.
    line = read_event(edit connection, member, edit allowance) else {
      connection.send(refusals.full().lines())
      continue
    }

    ("send", source) = split_word(line) else fail refusals.bad_command("expected send")
    wait_for_turn(edit connection, member, source) catch tasks.CancelReason(_) { return }

    // A shutdown lets each subscriber go once it has caught up, so a later event would miss it.
    if listener.is_draining() { return }
    connection.send(publish(member, source))
  }
}

// Skips the line and returns none if there's no room to read it.
fn read_event(
  edit connection: listener.Connection,
  member: Member,
  edit allowance: Allowance?,
) -> Text? {
  if allowance is not none { return read_command(edit connection) }
  short = connection.read_line(max_short_line) catch :too_long {
    connection.flush()
    allowance = wait_for_allowance(member.id) else {
      connection.skip_line()
      return none
    }

    return read_command(edit connection)
  }

  as_command(short)
}

// Lets subscribers write, and take the acks that came before this event. Other publishers run while
// this one waits for an answer, so their burst may be full again.
fn wait_for_turn(edit connection: listener.Connection, member: Member, source: Str) {
  var roll_call = broker.RollCall(member.id, member.version_size, source)
  give_way_after_a_burst(edit connection)
  while roll_call.wait_for_an_answer() { give_way_after_a_burst(edit connection) }
}

// Every connection runs on one core, so busy publishers could fill the backlog of a subscriber that
// has had no chance to write. They resume one at a time, each after the other tasks have run. This
// doesn't wait for a subscriber's socket, so a slow one holds nobody up.
fn give_way_after_a_burst(edit connection: listener.Connection) {
  if not shared_state.read(Shared, state => state.is_burst_full()) { return }
  connection.flush()
  semaphore.with_permit(Turn, () => {
    _ = tasks.sleep(0s)
    shared_state.change(Shared, (state, _) => state.end_burst())
  })
}

// Returns the reply. A refused event doesn't end its publisher's connection.
fn publish(member: Member, source: Str) -> Text {
  // The event is published at most once, and the reply is `ok` with its count exactly if it was.
  claim shared_state.change.calls.size <= 1
  claim every shared_state.change<Broker, Int>(_, _) returned count { result == "ok {count}\n" }
  claim if result.starts_with("ok") {
    last Broker.publish(_, _, id, sent, _) returned count
      and id == member.id
      and sent == source
      and result == "ok {count}\n"
  }

  // Only a lack of memory keeps it from the broker.
  claim Broker.publish(_, _, member.id, source, _) called
    or config.has_memory_for_growth returned false

  room = room_to_publish(member.id)
  if room == 0 { return refusals.full().lines() }
  count = shared_state.change(
    Shared,
    (state, tx) => state.publish(edit tx, member.id, source, room),
  ) catch failure {
    return match failure {
      Misfit(misfit) => refusals.bad_event(misfit).lines()
      NoRoom(_) => refusals.full().lines()
    }
  }

  "ok {count}\n"
}
