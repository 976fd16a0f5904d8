// These tests run the real main on a simulated network and clock, so a wait takes no time and a
// race can be repeated.
import tasks
import server/scenarios { checkpoint, close, send_sigterm, wait, write_bytes }

fn with_server(scenario: fn()) {
  scenarios.run(main, settings: ["--listen", "127.0.0.1:8090"], scenario)
}

// Sends a line on the named connection, which stays open, and returns what arrives within a second.
fn send(connection: Str, line: Str) -> Text {
  write_bytes(connection, "{line}\n", 1s).bytes().utf8_lossy()
}

fn receive(connection: Str) -> Text { write_bytes(connection, "", 1s).bytes().utf8_lossy() }

// Sends a line after which the broker has to close the connection, and returns its last words.
fn send_last(connection: Str, line: Str) -> Text {
  reply = write_bytes(connection, "{line}\n", 1s)
  expect reply.is_closed()
  close(connection)
  reply.bytes().utf8_lossy()
}

test "an event goes to the connected subscribers of its topic" with scenarios {
  with_server(() => {
    expect send("a", "subscribe orders") == "ok\n"
    expect send("b", "subscribe orders") == "ok\n"
    expect send("other", "subscribe refunds") == "ok\n"
    expect send("shop", "publish orders") == "ok\n"
    expect send("shop", `send {"id":1}`) == "ok 2\n"
    expect receive("a") == `event {"id":1}` + "\n"
    expect receive("b") == `event {"id":1}` + "\n"
    expect receive("other") == ""

    close("a")
    wait(2h)
    expect send("shop", `send {"id":2}`) == "ok 1\n"
    expect receive("b") == `event {"id":2}` + "\n"
  })
}

test "a line that isn't a command closes the connection" with scenarios {
  with_server(() => {
    expect send_last("a", "send 1") == "refused bad-command expected publish or subscribe\n"
    expect send_last("a", "publish a/b").starts_with("refused bad-topic ")
    expect send_last("a", "subscribe").starts_with("refused bad-topic ")
    expect send("a", "publish orders") == "ok\n"
    expect send_last("a", "subscribe orders") == "refused bad-command expected send\n"
    expect send("a", "subscribe orders") == "ok\n"
    expect send_last("a", "send 1") == "refused bad-command a subscriber only listens\n"
    expect write_bytes("a", [0xff, '\n'], 1s).bytes()
      == "refused bad-command the line isn't UTF-8\n"
  })
}

test "subscribers agree on the order of events that are sent at once" with scenarios {
  with_server(() => {
    for name in ["a", "b"] { expect send(name, "subscribe orders") == "ok\n" }
    for i in 0..3 { expect send("shop-{i}", "publish orders") == "ok\n" }
    replies =
      simulate(only: [], () => tasks.map_index(3, i => send("shop-{i}", "send \{\"id\":{i}}")))
    expect replies == ["ok 2\n", "ok 2\n", "ok 2\n"]

    events = receive("a")
    expect events.lines().sorted() == [`event {"id":0}`, `event {"id":1}`, `event {"id":2}`]
    expect receive("b") == events
  })
}

test "a shutdown doesn't wait for idle clients" with scenarios {
  with_server(() => {
    expect send("a", "subscribe orders") == "ok\n"
    expect send("shop", "publish orders") == "ok\n"
    since = checkpoint()
    send_sigterm()
    expect since.exit_codes() == [0]
    expect checkpoint().at - since.at < 1000
  })
}
