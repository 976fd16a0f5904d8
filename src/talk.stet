// Handles one connection. It declares itself as a publisher or a subscriber of one topic, and keeps
// that role until it closes.
part talk_memory, talk_named

import net
import semaphore
import shared_state
import tasks
import server/config
import server/listener
import ./broker { Broker, InUse, Newcomer, NoRoomToJoin, Shared, Unknown }
import ./conversion
import ./declaration
import ./event { Misfit }
import ./outbox { Batch }
import ./refusals { Refused }
import ./sizes {
  long_lines_in_working_memory, max_line_size, max_short_line, max_work_per_turn,
  memory_per_busy_client, memory_per_long_line, mib, room_for_any_event, working_memory,
}
import ./subscription { Run, Unreadable }
import ./topic { ClientId, NoRoom }
import ./transfer { NamedTransfer, PlainTransfer }
import ./version { Type, is_well_formed, max_levels }

const line_timeout = 60s   // for a client that stops in the middle of a line
const max_name_size = 128  // of a topic or a subscription
const spelling: Text = "1 to {max_name_size} letters, digits, '_', '-' or '.'"

pub const options: listener.Options = listener.Options {
  files_per_connection: 0,
  memory_per_connection: sizes.memory_per_slot,
  read_timeout: line_timeout,
  shutdown_timeout: 8s,
  queues_new_callers: false,  // In a burst, each ack would wait in that line behind the publishers.
}

// Publishers line up here after a burst.
pub shared port Turn = semaphore.Semaphore

// However the connection ends, even in a panic, its Member is dropped, and that runs the cleanup.
unique type Member { id: ClientId, version_size: Size } cleanup leave(id)

fn leave(id: ClientId) {
  shared_state.change(Shared, (state, _) => state.remove_client(id))
}

fn has_output(subscriber: ClientId) -> Bool {
  shared_state.read(Shared, state => state.has_output(subscriber))
}

fn is_cut_off(subscriber: ClientId) -> Bool {
  shared_state.read(Shared, state => state.is_cut_off(subscriber))
}

pub fn handle_connection(edit connection: listener.Connection) {
  // A connection acts only as the client that it was admitted as, so one that's refused sends no
  // events and gets none.
  claim before Broker.publish(_, _, id, _, _) { Broker.admit(_, :publisher, _, _) returned id }
  claim before Broker.take_lines(_, id) { Broker.admit(_, :plain, _, _) returned id }
  claim before Broker.take_run(_, id) { last Broker.resume returned resumed and resumed.id == id }
  claim before Broker.acknowledge(_, id, _) {
    last Broker.resume returned resumed and resumed.id == id
  }

  // Nothing is taken from an outbox except to be sent.
  claim never uses Broker.take_lines except [send_batch]

  // The claims on reading an event cover every version that's admitted.
  claim before Broker.admit(_, _, _, declared) { is_well_formed(declared.value, max_levels) }

  serve_client(edit connection) catch Refused(refused) { connection.send(refused.lines()) }
}

fn serve_client(edit connection: listener.Connection) {
  loop {
    connection.mark_idle()
    line = read_command(edit connection)
    (command, rest) = split_word(line)

    // A subscriber's output bypasses the connection's buffer, and so its timeout.
    if command is "subscribe" | "resume" { connection.flush() }
    match command {
      "publish" => return serve_publisher(edit connection, join(:publisher, rest))
      "subscribe" => return serve_subscriber(edit connection, join(:plain, rest))
      "resume" => return serve_named(edit connection, resume(rest))
      "forget" => connection.send(forget(rest))
      "compare" => connection.send(compare(rest))
      else => fail refusals.bad_command("expected publish, subscribe, resume, forget or compare")
    }
  }
}

// Returns the reply. `request` is a publisher's version and a subscriber's, and no topic is
// involved.
fn compare(request: Str) -> Text fails Refused {
  (writer, reader) = declaration.parse_pair(request) catch e { fail refusals.bad_version(e) }
  _ = conversion.between(Frozen.of(writer), Frozen.of(reader)) catch incompatible {
    return refusals.incompatible_pair(incompatible.mismatches).lines()
  }

  "ok\n"
}

fn read_command(edit connection: listener.Connection) -> Text {
  as_command(connection.read_line(max_line_size))
}

fn as_command(take line: List<u8>) -> Text fails Refused {
  line.into_text() else fail refusals.bad_command("the line isn't UTF-8")
}

// Returns the first word, and all that follows it.
fn split_word(text: Str) -> (Str, Str) {
  (word, rest) = text.trim_start().cut(' ')
  (word, rest else "")
}

// `request` is a topic's name and a version.
fn join(newcomer: Newcomer, request: Str) -> Member fails Refused {
  proved require newcomer is not :named(_)

  (topic_name, declared) = split_word(request)
  check_topic_name(topic_name)
  version = parse_version(declared)
  if not has_room_to_join() { fail refusals.full() }
  id = shared_state.change(
    Shared,
    (state, _) => state.admit(newcomer, topic_name, version),
  ) catch refusal {
    fail refusals.kept_out(newcomer.role(), topic_name, refusal)
  }

  Member { id, version_size: declaration.written(version.value).size }
}

fn parse_version(declared: Str) -> Frozen<Type> fails Refused {
  Frozen.of(declaration.parse(declared) catch e { fail refusals.bad_version(e) })
}

fn check_topic_name(name: Str) fails Refused {
  if not is_name(name) { fail refusals.bad_topic(spelling) }
}

fn is_name(name: Str) -> Bool {
  1 <= name.size <= max_name_size
    and name.bytes.all(byte => byte.is_letter() or byte.is_digit() or byte is '_' | '-' | '.')
}

fn serve_publisher(edit connection: listener.Connection, member: Member) {
  connection.idle_timeout = forever  // A topic may be quiet. TCP keepalive drops a dead client.
  connection.send("ok\n")
  var allowance: Allowance? = none
  loop {
    connection.mark_idle()
    if connection.buffered_size() == 0 { allowance = none }  // The buffer stays large until then.
    line = read_event(edit connection, member, edit allowance) else {
      connection.send(refusals.full().lines())
      continue
    }

    ("send", source) = split_word(line) else fail refusals.bad_command("expected send")
    wait_for_turn(edit connection, member, source) catch tasks.CancelReason(_) { return }

    // A shutdown lets each subscriber go once it has caught up, so a later event would miss it.
    if listener.is_draining() { return }
    connection.send(publish(member, source))
  }
}

// Skips the line and returns none if there's no room to read it.
fn read_event(
  edit connection: listener.Connection,
  member: Member,
  edit allowance: Allowance?,
) -> Text? {
  if allowance is not none { return read_command(edit connection) }
  short = connection.read_line(max_short_line) catch :too_long {
    connection.flush()
    allowance = wait_for_allowance(member.id) else {
      connection.skip_line()
      return none
    }

    return read_command(edit connection)
  }

  as_command(short)
}

// Lets subscribers write, and take the acks that came before this event. Other publishers run while
// this one waits for an answer, so their burst may be full again.
fn wait_for_turn(edit connection: listener.Connection, member: Member, source: Str) {
  var roll_call = broker.RollCall(member.id, member.version_size, source)
  give_way_after_a_burst(edit connection)
  while roll_call.wait_for_an_answer() { give_way_after_a_burst(edit connection) }
}

// Every connection runs on one core, so busy publishers could fill the backlog of a subscriber that
// has had no chance to write. They resume one at a time, each after the other tasks have run. This
// doesn't wait for a subscriber's socket, so a slow one holds nobody up.
fn give_way_after_a_burst(edit connection: listener.Connection) {
  if not shared_state.read(Shared, state => state.is_burst_full()) { return }
  connection.flush()
  semaphore.with_permit(Turn, () => {
    _ = tasks.sleep(0s)
    shared_state.change(Shared, (state, _) => state.end_burst())
  })
}

// Returns the reply. A refused event doesn't end its publisher's connection.
fn publish(member: Member, source: Str) -> Text {
  // The event is published at most once, and the reply is `ok` with its count exactly if it was.
  claim shared_state.change.calls.size <= 1
  claim every shared_state.change<Broker, Int>(_, _) returned count { result == "ok {count}\n" }
  claim if result.starts_with("ok") {
    last Broker.publish(_, _, id, sent, _) returned count
      and id == member.id
      and sent == source
      and result == "ok {count}\n"
  }

  // Only a lack of memory keeps it from the broker.
  claim Broker.publish(_, _, member.id, source, _) called
    or config.has_memory_for_growth returned false

  room = room_to_publish(member.id)
  if room == 0 { return refusals.full().lines() }
  count = shared_state.change(
    Shared,
    (state, tx) => state.publish(edit tx, member.id, source, room),
  ) catch failure {
    return match failure {
      Misfit(misfit) => refusals.bad_event(misfit).lines()
      NoRoom(_) => refusals.full().lines()
    }
  }

  "ok {count}\n"
}

fn serve_subscriber(edit connection: listener.Connection, member: Member) {
  connection.idle_timeout = forever
  send_output(connection, member, PlainTransfer([Frozen.of("ok\n")]))
  send_events(edit connection, member) catch listener.EndReason.draining {
    // The broker is shutting down, but publishers were told that these were accepted.
    while send_batch(edit connection, member) {}
  }
}

fn send_events(edit connection: listener.Connection, member: Member) {
  loop {
    _ = send_batch(edit connection, member)
    connection.mark_idle()
    _ = connection.read_line_or(
      max_line_size,
      broker.output_notice(member.id),
      () => has_output(member.id),
    ) else continue
    fail refusals.bad_command("a subscriber only listens")
  }
}

// Returns false if nothing was waiting.
fn send_batch(edit connection: listener.Connection, member: Member) -> Bool {
  // The lines that it takes from the outbox are sent once, as they are.
  claim shared_state.change.calls.size <= 1
  claim before send_output(to, _, output) {
    last Broker.take_lines(_, id) returned batch
      and id == member.id
      and batch is :events(lines)
      and to.socket == (old connection).socket
      and output.unsent() == lines.flat_map(line => line.value.bytes)
  }

  claim if succeeds {
    last Broker.take_lines returned batch
      and batch is :events(lines)
      and result == not lines.is_empty()
      and send_output.calls.size == Int(result)
  }

  claim never uses network.io except [send_output]

  match shared_state.change(Shared, (state, _) => state.take_lines(member.id)) {
    :events([]) => return false
    :events(lines) => send_output(connection, member, PlainTransfer(lines))
    :cut_off => fail refusals.too_slow()
  }

  true
}

fn send_output(connection: listener.Connection, member: Member, take output: PlainTransfer) {
  // The socket takes all of it, once and in order, however many writes that needs.
  claim before Net.write_some(socket, _) { socket == connection.socket }
  claim if succeeds { transfer.sent() == (old output).unsent() }

  loop {
    invariant transfer.sent() + output.unsent() == (old output).unsent()

    if not output.write_some(connection.socket) { fail listener.EndReason.aborted }
    if output.is_done() { return }
    wait_to_write(connection.socket)

    // Any input means that it's leaving, since a plain subscriber only listens.
    has_left = connection.buffered_size() > 0 or Net.peek(connection.socket) is not :quiet
    if has_left or is_cut_off(member.id) { output.allow_timeout() }
  }
}

fn wait_to_write(socket: net.ConnId) fails listener.EndReason {
  wait_for_sockets(to_read: [], to_write: [socket])
  if tasks.is_canceled() { fail :aborted }
}

// A socket only says that it's ready once it has a lot of room, so this gives up after a second, to
// let the caller see whether a slow client has made any.
fn wait_for_sockets(to_read: [net.ConnId], to_write: [net.ConnId]) {
  _ = tasks.limit_waits(1s, () => Net.wait_for_any(to_read, to_write))
}

// The listener calls this whenever a connection ends, unless handle_connection returned normally.
pub fn send_goodbye(socket: net.Conn, reason: listener.EndReason) {
  refused = match reason {
    :full => refusals.full()
    :too_long => refusals.too_long()
    :draining | :idle | :stopped(_) | :closed | :aborted => return
  }

  _ = Net.write(socket, refused.lines())
}
