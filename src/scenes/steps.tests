// What the scenes in this folder share. A scene runs the real main on a simulated network and
// clock, so a wait takes no time and a race can be repeated. Its sockets each hold 64 KB.
import server/scenarios { close, wait, write_bytes, write_bytes_until }
import ../main

pub const publish_t = `publish t {s: text}`
pub const subscribe_t = `subscribe t {s: text}`
pub const resume_a = `resume t a {s: text}`

pub const in_use = "refused in-use that subscription is connected\n"
pub const unknown = "refused unknown there's no such subscription\n"
pub const bad_ack = "refused bad-ack expected the number of an event that was delivered\n"
pub const too_slow = "refused too-slow you fell too far behind, and missed later events\n"

pub fn with_server(scenario: fn()) {
  scenarios.run(main.main, settings: ["--listen", "127.0.0.1:8090"], scenario)
}

// The publisher "p" has sent `publish_t` by the time that the scenario starts.
pub fn with_backlog(size: Int, scenario: fn()) {
  scenarios.run(main.main, settings: ["--listen", "127.0.0.1:8090", "--backlog", "{size}"], () => {
    expect send("p", publish_t) == "ok\n"
    scenario()
  })
}

// Sends a line on the named connection, which stays open, and returns what arrives within a second.
pub fn send(connection: Str, line: Str) -> Text {
  write_bytes(connection, "{line}\n", 1s).bytes().utf8_lossy()
}

// Reads no more than what has already arrived, so a write that's stuck stays so.
pub fn send_without_waiting(connection: Str, text: Str) -> Text {
  scenarios.main_host().pause(500ms)
  heard = write_bytes(connection, text, 0s).bytes().utf8_lossy()
  wait(500ms)
  heard
}

// Sends a line after which the broker has to close the connection, and returns its last words.
pub fn send_last(connection: Str, line: Str) -> Text {
  reply = write_bytes(connection, "{line}\n", 1s)
  expect reply.is_closed()
  close(connection)
  reply.bytes().utf8_lossy()
}

pub fn receive(connection: Str) -> Text { write_bytes(connection, "", 1s).bytes().utf8_lossy() }

// Closes the connection, and gives the broker time to notice.
pub fn leave(connection: Str) {
  close(connection)
  wait(1s)
}

// Sends a line on a new connection, which then leaves, and returns the reply.
pub fn visit(line: Str) -> Text {
  reply = send("visitor", line)
  leave("visitor")
  reply
}

// A few events of these sizes fill the smallest backlog.
pub type LetterCount = Int where 0 <= it <= 2500

// An event of the version `{s: text}`.
pub fn letters(count: Size) -> Text { `{"s":"` + "x".repeat(count) + `"}` }

// Has "p" send an event of each size. Returns the replies, without their line ends.
pub fn send_letters(counts: [Size]) -> List<Text> {
  counts.map(count => copy send("p", "send {letters(count)}").trim_end())
}
