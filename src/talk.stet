// Handles one connection. It declares itself as a publisher or a subscriber of one topic, and keeps
// that role until it closes.
import net
import shared_state
import server/listener
import ./broker { ClientId, Shared }

const max_line_size = 1 << 20
const max_topic_size = 128

pub const options: listener.Options = listener.Options {
  files_per_connection: 0,
  read_timeout: 60s,
  shutdown_timeout: 4s,
}

// However the connection ends, even in a panic, its Member is dropped, and that runs the cleanup.
unique type Member { topic: Text, id: ClientId } cleanup leave(topic, id)

fn leave(topic: Str, id: ClientId) {
  shared_state.change(Shared, (state, _) => state.remove_client(topic, id))
}

// A reason to end a connection, which the client is told.
data Refusal { code: Text, explanation: Text }

fn refusal_line(code: Str, explanation: Str) -> Text { "refused {code} {explanation}\n" }

pub fn handle_connection(edit connection: listener.Connection) {
  serve_client(edit connection) catch Refusal(refusal) {
    connection.send(refusal_line(refusal.code, refusal.explanation))
  }
}

fn serve_client(edit connection: listener.Connection) {
  connection.mark_idle()
  line = read_command(edit connection)
  match split_word(line) {
    ("publish", rest) => serve_publisher(edit connection, topic_name(rest))
    ("subscribe", rest) => serve_subscriber(edit connection, topic_name(rest))
    else => fail Refusal { code: "bad-command", explanation: "expected publish or subscribe" }
  }
}

fn read_command(edit connection: listener.Connection) -> Text {
  connection.read_line(max_line_size).into_text()
    else fail Refusal { code: "bad-command", explanation: "the line isn't UTF-8" }
}

// Returns the first word, and all that follows it.
fn split_word(text: Str) -> (Str, Str) {
  (word, rest) = text.trim_start().cut(' ')
  (word, rest else "")
}

fn topic_name(word: Str) -> Text {
  is_plain = word.bytes.all(byte => byte.is_letter() or byte.is_digit() or byte is '_' | '-' | '.')
  if is_plain and 1 <= word.size <= max_topic_size { return word }
  fail Refusal {
    code: "bad-topic",
    explanation: "a topic's name is 1 to {max_topic_size} letters, digits, '_', '-' or '.'",
  }
}

fn serve_publisher(edit connection: listener.Connection, topic: Str) {
  connection.idle_timeout = forever  // A topic may be quiet. TCP keepalive drops a dead client.
  connection.send("ok\n")
  loop {
    connection.mark_idle()
    line = read_command(edit connection)
    ("send", event) = split_word(line)
      else fail Refusal { code: "bad-command", explanation: "expected send" }
    count = shared_state.change(Shared, (state, tx) => state.publish(edit tx, topic, event))
    connection.send("ok {count}\n")
  }
}

fn serve_subscriber(edit connection: listener.Connection, topic: Str) {
  id = shared_state.change(Shared, (state, _) => state.add_subscriber(topic))
  member = Member { topic, id }
  connection.idle_timeout = forever
  connection.send("ok\n")
  loop {
    events = shared_state.change(Shared, (state, _) => state.take_output(member.id))
    var lines = ""
    for event in events { lines.add("event {event.value}\n") }
    connection.send(lines)

    connection.mark_idle()
    _ = connection.read_line_or(
      max_line_size,
      broker.output_notice(id),
      () => shared_state.read(Shared, state => state.has_output(id)),
    ) else continue
    fail Refusal { code: "bad-command", explanation: "a subscriber only listens" }
  }
}

// The listener calls this whenever a connection ends, unless handle_connection returned normally.
pub fn send_goodbye(socket: net.Conn, reason: listener.EndReason) {
  line = match reason {
    :full => refusal_line("full", "the broker has no room, so try again later")
    :too_long => refusal_line("too-long", "a line has at most {max_line_size} bytes")
    :draining | :idle | :stopped(_) | :closed | :aborted => return
  }

  _ = Net.write(socket, line)
}
