// A connection's first commands, and who is refused a place on a topic.
import tasks
import server/scenarios { wait, write_bytes }
import ./steps {
  leave, letters, publish_t, receive, send, send_last, subscribe_t, unknown, with_server,
}

const fills_another = "one of the publisher's fields would fill this and another"

test "a line that isn't a command closes the connection" with scenarios {
  with_server(() => {
    expect send_last("a", "send 1")
      == "refused bad-command expected publish, subscribe, resume, forget or compare\n"
    expect send_last("a", "publish a/b").starts_with("refused bad-topic ")
    expect send_last("a", `publish orders {id: int8, id: text}`)
      == "refused bad-version column 14: id is used twice in one record\n"
    expect send_last("a", "subscribe").starts_with("refused bad-topic ")
    expect send("a", `publish orders {id: int32}`) == "ok\n"
    expect send_last("a", `subscribe orders {id: int32}`) == "refused bad-command expected send\n"
    expect send("a", `subscribe orders {id: int32}`) == "ok\n"
    expect send_last("a", "send 1") == "refused bad-command a subscriber only listens\n"
    expect write_bytes("a", [0xff, '\n'], 1s).bytes()
      == "refused bad-command the line isn't UTF-8\n"
  })
}

test "commands that come together are answered in order, and may end in CR LF" with scenarios {
  with_server(() => {
    expect send("p", "{publish_t}\r") == "ok\n"
    commands = [`compare {} {n: int8}`, "forget t a", subscribe_t]
    expect send("s", commands.join("\r\n") + "\r")
      == "field n: the subscriber requires it, and the publisher doesn't have it\n"
        + "refused incompatible the second version can't read the first\n"
        + unknown
        + "ok\n"
    expect send("p", "send {letters(1)}\r") == "ok 1\n"
    expect receive("s") == `event {"s":"x"}` + "\n"
  })
}

test "a topic's name has 1 to 128 plain characters, and case matters" with scenarios {
  with_server(() => {
    longest = "aZ9_-." + "t".repeat(122)
    expect send("a", "subscribe {longest} \{}") == "ok\n"
    expect send("shop", "publish {longest.lower_ascii()} \{}") == "ok\n"
    expect send("shop", `send {}`) == "ok 0\n"
    for name in [longest + "t", "é"] {
      expect send_last("b", "subscribe {name} \{}").starts_with("refused bad-topic ")
    }
  })
}

test "any two versions can be compared before joining a topic" with scenarios {
  with_server(() => {
    expect send("a", `compare {n: int32} {total was n: int64}`) == "ok\n"
    expect send("a", `compare {total was n: int64} {n: int32}`).lines() == [
      "field n (the publisher's total): the publisher's int64 would be narrowed to int32",
      "refused incompatible the second version can't read the first",
    ]
    expect send("a", `publish orders {n: int32}`) == "ok\n"
    expect send_last("b", `compare {n: int32}`).starts_with("refused bad-version column 11: ")
  })
}

test "a publisher that would break a subscriber is refused until that one leaves" with scenarios {
  with_server(() => {
    expect send("a", `subscribe orders {id: int32, note: text}`) == "ok\n"

    // It doesn't wait for the answer, but its event is never read.
    expect send_last("shop", `publish orders {id: int64}` + "\n" + `send {"id":1}`).lines() == [
      "field id: the publisher's int64 would be narrowed to int32",
      "field note: the subscriber requires it, and the publisher doesn't have it",
      `refused incompatible a connected subscriber reads {id: int32, note: text}`,
    ]
    expect receive("a") == ""
    expect send("elsewhere", `publish refunds {id: int64}`) == "ok\n"

    leave("a")
    expect send("shop", `publish orders {id: int64}`) == "ok\n"
    expect send("shop", `send {"id":1}`) == "ok 0\n"
  })
}

test "a subscriber that can't read a publisher is refused until that one leaves" with scenarios {
  with_server(() => {
    expect send("shop", `publish orders {id: int64}`) == "ok\n"
    expect send_last("a", `subscribe orders {id: int32}`).lines() == [
      "field id: the publisher's int64 would be narrowed to int32",
      `refused incompatible a connected publisher sends {id: int64}`,
    ]
    expect send("shop", `send {"id":1}`) == "ok 0\n"

    leave("shop")
    expect send("a", `subscribe orders {id: int32}`) == "ok\n"
  })
}

test "of two incompatible clients that arrive at once, just one gets in" with scenarios {
  with_server(() => {
    lines = [`publish orders {id: int64}`, `subscribe orders {id: int32}`]
    replies = simulate(only: [], () => tasks.map_index(2, i => send("client-{i}", lines[i])))
    expect replies.count(reply => reply == "ok\n") == 1
    expect replies.count(reply => reply.contains("refused incompatible")) == 1
  })
}

test "a client's version stops counting however its connection ends" with scenarios {
  (wide, narrow) = (`publish orders {n: int64}`, `subscribe orders {n: int8}`)
  (first, second) = each((wide, narrow), (narrow, wide))
  (last_bytes, pause) = each(("nonsense\n", 1s), ("half a li", 61s))
  with_server(() => {
    expect send("first", first) == "ok\n"
    _ = write_bytes("first", last_bytes, 1s)
    wait(pause)
    expect send("second", second) == "ok\n"
  })
}

test "a refusal names the oldest version that's in the way, and all of its faults" with scenarios {
  with_server(() => {
    expect send("a", `subscribe orders {}`) == "ok\n"
    expect send("b", `subscribe orders {x: bool, y: bool}`) == "ok\n"
    expect send("c", `subscribe orders {z: bool}`) == "ok\n"
    expect send_last("shop", `publish orders {}`).lines().map(line => copy line.cut(':').0)
      == ["field x", "field y", `refused incompatible a connected subscriber reads {x`]

    leave("b")
    expect send("b", `subscribe orders {x: bool, y: bool}`) == "ok\n"
    expect send_last("shop", `publish orders {}`).ends_with(` reads {z: bool}` + "\n")
  })
}

test "a publisher whose one field would fill two of a subscriber's is refused" with scenarios {
  with_server(() => {
    expect send("a", `subscribe m {total: int64, net: int64}`) == "ok\n"
    expect send_last("b", `publish m {net was total: int64}`).lines() == [
      "field total (the publisher's net): {fills_another}",
      "field net: {fills_another}",
      `refused incompatible a connected subscriber reads {total: int64, net: int64}`,
    ]
    expect send("c", `publish m {total: int64, net: int64}`) == "ok\n"
    expect send("c", `send {"total":150,"net":120}`) == "ok 1\n"
    expect receive("a") == `event {"total":150,"net":120}` + "\n"
  })
}

test "a subscriber can't keep a large event from the others by repeating a field" with scenarios {
  with_server(() => {
    expect send("d", `publish t {c was b was a: text}`) == "ok\n"
    expect send("e", `subscribe t {c: text}`) == "ok\n"
    expect send_last("f", `subscribe t {a: text, b: text, c: text}`).lines() == [
      "field a (the publisher's c): {fills_another}",
      "field b (the publisher's c): {fills_another}",
      "field c: {fills_another}",
      `refused incompatible a connected publisher sends {c was b was a: text}`,
    ]
    expect send("g", `subscribe t {a: text}`) == "ok\n"

    long = "x".repeat(1_000_000)
    expect send("d", "send \{\"c\":\"{long}\"}") == "ok 2\n"
    for (connection, name) in [("e", "c"), ("g", "a")] {
      is_whole = receive(connection) == "event \{\"{name}\":\"{long}\"}\n"
      expect is_whole
    }
  })
}

test "a subscriber can't have a small event copied under each of 999 names" with scenarios {
  names = List.filled_by(999, i => "n{i}")
  writer = "\{{names.join(" was ")}: text}"
  reader = "\{{names.map(name => "{name}: text").join(", ")}}"
  with_server(() => {
    expect send("k", "publish f {writer}") == "ok\n"
    expect send_last("l", "subscribe f {reader}")
      == "field n0: {fills_another}\n"
        + names[1..].map(name => "field {name} (the publisher's n0): {fills_another}\n").join("")
        + "refused incompatible a connected publisher sends {writer}\n"
  })
}

test "fields that share a former name get in if each has its own match" with scenarios {
  with_server(() => {
    expect send("h", `subscribe k {b: text, c was a: text}`) == "ok\n"
    expect send("j", `publish k {b was a: text, c: text}`) == "ok\n"
    expect send("j", `send {"b":"one","c":"two"}`) == "ok 1\n"
    expect receive("h") == `event {"b":"one","c":"two"}` + "\n"
  })
}

test "compare calls a pair incompatible if one field would fill two" with scenarios {
  with_server(() => {
    expect send("a", `compare {to was dest: {city: text}} {to: {city: text}, dest: {zip: text}}`)
        .lines()
      == [
        "field to: {fills_another}",
        "field dest (the publisher's to): {fills_another}",
        "refused incompatible the second version can't read the first",
      ]
  })
}
