// Handles one connection. It declares itself as a publisher or a subscriber of one topic, and keeps
// that role until it closes. This file hands it to the part for its command or its role.
part talk_acks, talk_commands, talk_memory, talk_named, talk_plain, talk_publisher

import net
import semaphore
import shared_state
import tasks
import server/config
import server/listener
import ./broker { Broker, InUse, Newcomer, NoRoomToJoin, Shared, Unknown }
import ./conversion
import ./declaration
import ./event { Misfit }
import ./outbox { Batch }
import ./refusals { Refused }
import ./sizes {
  long_lines_in_working_memory, max_line_size, max_short_line, max_work_per_turn,
  memory_per_busy_client, memory_per_long_line, mib, room_for_any_event, working_memory,
}
import ./subscription { Run, Unreadable }
import ./topic { ClientId, NoRoom }
import ./transfer { NamedTransfer, PlainTransfer }
import ./version { Type, is_well_formed, max_levels }

const line_timeout = 60s  // for a client that stops in the middle of a line

pub const options: listener.Options = listener.Options {
  files_per_connection: 0,
  memory_per_connection: sizes.memory_per_slot,
  read_timeout: line_timeout,
  shutdown_timeout: 8s,
  queues_new_callers: false,  // In a burst, each ack would wait in that line behind the publishers.
}

pub fn handle_connection(edit connection: listener.Connection) {
  // A connection acts only as the client that it was admitted as, so one that's refused sends no
  // events and gets none.
  claim before Broker.publish(_, _, id, _, _) { Broker.admit(_, :publisher, _, _) returned id }
  claim before Broker.take_lines(_, id) { Broker.admit(_, :plain, _, _) returned id }
  claim before Broker.take_run(_, id) { last Broker.resume returned resumed and resumed.id == id }
  claim before Broker.acknowledge(_, id, _) {
    last Broker.resume returned resumed and resumed.id == id
  }

  // Nothing is taken from an outbox except to be sent.
  claim never uses Broker.take_lines except [send_batch]

  // The claims on reading an event cover every version that's admitted.
  claim before Broker.admit(_, _, _, declared) { is_well_formed(declared.value, max_levels) }

  serve_client(edit connection) catch Refused(refused) { connection.send(refused.lines()) }
}

fn serve_client(edit connection: listener.Connection) {
  loop {
    connection.mark_idle()
    line = read_command(edit connection)
    (command, rest) = split_word(line)

    // A subscriber's output bypasses the connection's buffer, and so its timeout.
    if command is "subscribe" | "resume" { connection.flush() }
    match command {
      "publish" => return serve_publisher(edit connection, join(:publisher, rest))
      "subscribe" => return serve_plain(edit connection, join(:plain, rest))
      "resume" => return serve_named(edit connection, resume(rest))
      "forget" => connection.send(forget(rest))
      "compare" => connection.send(compare(rest))
      else => fail refusals.bad_command("expected publish, subscribe, resume, forget or compare")
    }
  }
}

fn read_command(edit connection: listener.Connection) -> Text {
  as_command(connection.read_line(max_line_size))
}

fn as_command(take line: List<u8>) -> Text fails Refused {
  line.into_text() else fail refusals.bad_command("the line isn't UTF-8")
}

// Returns the first word, and all that follows it.
fn split_word(text: Str) -> (Str, Str) {
  (word, rest) = text.trim_start().cut(' ')
  (word, rest else "")
}

fn has_output(subscriber: ClientId) -> Bool {
  shared_state.read(Shared, state => state.has_output(subscriber))
}

fn is_cut_off(subscriber: ClientId) -> Bool {
  shared_state.read(Shared, state => state.is_cut_off(subscriber))
}

// The listener calls this whenever a connection ends, unless handle_connection returned normally.
pub fn send_goodbye(socket: net.Conn, reason: listener.EndReason) {
  refused = match reason {
    :full => refusals.full()
    :too_long => refusals.too_long()
    :draining | :idle | :stopped(_) | :closed | :aborted => return
  }

  _ = Net.write(socket, refused.lines())
}
