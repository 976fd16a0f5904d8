// Named subscriptions: returning, upgrading, acknowledging and being forgotten.
import tasks
import server/scenarios { wait }
import ./generations { Generation, numbered }
import ./steps {
  bad_ack, in_use, leave, letters, publish_t, receive, resume_a, send, send_last, unknown, visit,
  with_server,
}

test "the example in README.md runs as shown" with scenarios {
  reader = `{id: int64, buyer was client: text, to: {city: text, floor: int8 = 0}}`
  with_server(() => {
    expect send("first", "subscribe orders {reader}") == "ok\n"
    expect send("second", `publish orders {id: int32, client: text, to: {city: text}}`) == "ok\n"
    expect send("second", `send {"id": 7, "client": "Ann", "to": {"city": "Oslo"}}`) == "ok 1\n"
    expect receive("first").lines()
      == [`event {"id":7,"buyer":"Ann","to":{"city":"Oslo","floor":0}}`]
    expect send_last("third", `publish orders {id: uint64, buyer: text, to: {floor: int8}}`).lines()
      == [
        "field id: the publisher's uint64 would be narrowed to int64",
        "field to.city: the subscriber requires it, and the publisher doesn't have it",
        "refused incompatible a connected subscriber reads {reader}",
      ]

    expect visit(`resume orders billing {id: int32, client: text}`) == "ok new\n"
    expect send("second", `send {"id": 8, "client": "Bo", "to": {"city": "Rome"}}`) == "ok 2\n"
    newer = `{id: int64, buyer was client: text, paid: bool = false}`
    expect send("third", "resume orders billing {newer}").lines()
      == ["ok 1", `event 1 {"id":8,"buyer":"Bo","paid":false}`]
    expect send("third", "ack 1") == ""
  })
}

test "a named subscription keeps its place through restarts and upgrades" with scenarios {
  with_server(() => {
    expect send("a", `resume orders billing {id: int32, client: text}`) == "ok new\n"
    expect send("p", `publish orders {id: int32, client: text, cents: int32 = 5}`) == "ok\n"
    expect send("s", `subscribe orders {id: int64}`) == "ok\n"
    expect send("p", `send {"id":1,"client":"Ann","cents":100}`) == "ok 2\n"
    expect send("p", `send {"id":2,"client":"Bo","cents":250}`) == "ok 2\n"
    expect receive("s").lines() == [`event {"id":1}`, `event {"id":2}`]
    leave("s")
    expect receive("a").lines()
      == [`event 1 {"id":1,"client":"Ann"}`, `event 2 {"id":2,"client":"Bo"}`]
    expect send("a", "ack 1") == ""
    leave("a")
    expect send("p", `send {"id":3,"client":"Cy"}`) == "ok 1\n"
    leave("p")

    expect send_last("x", `publish orders {id: int64, client: text}`).lines() == [
      "field id: the publisher's int64 would be narrowed to int32",
      `refused incompatible the absent subscription billing reads {id: int32, client: text}`,
    ]
    expect send_last("x", `resume orders billing {id: int64, region: text}`).lines() == [
      "field region: the subscriber requires it, and the publisher doesn't have it",
      `refused incompatible waiting event 2 was sent as {id: int32, client: text, cents: int32 = 5}`,
    ]
    expect visit(`subscribe orders {id: int64, region: text}`) == "ok\n"

    upgraded = `{id: int64, buyer was client: text, cents: int64 = 0}`
    expect send("b", "resume orders billing {upgraded}").lines() == [
      "ok 2",
      `event 2 {"id":2,"buyer":"Bo","cents":250}`,
      `event 3 {"id":3,"buyer":"Cy","cents":5}`,
    ]
    expect send("q", `publish orders {id: int64, client: text}`) == "ok\n"
    expect send("q", `send {"id":5000000000,"client":"Di"}`) == "ok 1\n"
    leave("q")
    expect receive("b").lines() == [`event 4 {"id":5000000000,"buyer":"Di","cents":0}`]
    expect send_last("b", "ack 2\nack 1\nack 5") == bad_ack

    expect send_last("x", `resume orders billing {id: int32, client: text}`).lines() == [
      "field id: the publisher's int64 would be narrowed to int32",
      `refused incompatible waiting event 4 was sent as {id: int64, client: text}`,
    ]
    expect send("c", `resume orders billing {id: int64}`).lines()
      == ["ok 2", `event 3 {"id":3}`, `event 4 {"id":5000000000}`]
    expect send_last("x", `resume orders billing {id: bool}`) == in_use
    expect send("d", "forget orders billing") == in_use
    leave("c")
    expect send("d", "forget orders billing") == "ok 2\n"
    expect send("d", "forget orders billing") == unknown
    expect send("d", `resume orders billing {id: bool}`) == "ok new\n"
    expect visit(`resume refunds billing {}`) == "ok new\n"
    expect send_last("x", `resume orders a/b {}`).starts_with("refused bad-name ")
  })
}

test "of two that return at once amid events, one gets the name and every event" with scenarios {
  generations: List<Generation> = [:first, :renamed]
  with_server(() => {
    expect visit(`resume t a {n: int16}`) == "ok new\n"
    expect send("shop", `publish t {n: int16}`) == "ok\n"
    (_, replies) = simulate(
      only: [],
      () => tasks.all(
        () => for n in 0..3 {
          expect send("shop", "send {numbered(:first, n)}") == "ok 1\n"
        },
        () => tasks.map_index(2, i => send("{i}", "resume t a {generations[i].declared}")),
      ),
    )
    expect replies.count(reply => reply == in_use) == 1
    winner = Int(replies[0] == in_use)
    heard = replies[winner] + receive("{winner}")
    expect heard.lines()[1..].join("\n")
      == List.filled_by(3, n => "event {n + 1} {numbered(generations[winner], n)}").join("\n")
  })
}

test "a named subscriber may only acknowledge what was delivered" with scenarios {
  with_server(() => {
    expect send("shop", `publish t {}`) == "ok\n"
    expect visit(`resume t a {}`) == "ok new\n"
    expect send("shop", `send {}`) == "ok 1\n"
    for line in [
      "ack",
      "ack 2",
      "ack +1",
      "ack -0",
      "ack 1.0",
      "ack 1 1",
      "ack " + "9".repeat(19),
      "ack " + "9".repeat(30),
    ] {
      expect send("a", `resume t a {}`).lines() == ["ok 1", `event 1 {}`]
      expect send_last("a", line) == bad_ack
    }

    for line in ["", "ack1", "forget t a"] {
      expect send("a", `resume t a {}`).lines() == ["ok 1", `event 1 {}`]
      expect send_last("a", "ack 0\n{line}\nack 1") == "refused bad-command expected ack\n"
    }

    expect send("a", `resume t a {}`).lines() == ["ok 1", `event 1 {}`]
    wait(2h)
    expect send("a", "ack {"0".repeat(30)}1\r") == ""
    leave("a")
    expect visit("forget t a") == "ok 0\n"
  })
}

test "a refusal that interrupts a replay comes after a whole line" with scenarios {
  json = letters(200_000)
  with_server(() => {
    expect visit(resume_a) == "ok new\n"
    expect send("shop", publish_t) == "ok\n"
    for _ in 0..3 { expect send("shop", "send {json}") == "ok 1\n" }
    is_whole = send_last("a", "{resume_a}\nack 4") == "ok 3\nevent 1 {json}\n" + bad_ack
    expect is_whole
  })
}

test "a subscription's name is spelled like a topic's" with scenarios {
  with_server(() => {
    longest = "aZ9_-." + "t".repeat(122)
    expect visit("resume t {longest} \{}") == "ok new\n"
    expect visit("forget t {longest.lower_ascii()}") == unknown
    for line in ["resume t {longest}t \{}", `resume t {}`, "forget t", "forget t a b"] {
      expect send_last("a", line).starts_with("refused bad-name ")
    }

    expect send_last("a", "forget a/b c").starts_with("refused bad-topic ")
    expect send_last("a", "resume t a").starts_with("refused bad-version ")
  })
}

test "a resume is refused for the first of its faults, and then creates nothing" with scenarios {
  with_server(() => {
    expect send("p", publish_t) == "ok\n"
    expect send("a", resume_a) == "ok new\n"
    expect send_last("x", `resume a/b c/d {`).starts_with("refused bad-topic ")
    expect send_last("x", `resume t c/d {`).starts_with("refused bad-name ")
    expect send_last("x", `resume t a {`).starts_with("refused bad-version ")
    expect send_last("x", `resume t a {s: bool}`) == in_use
    expect send_last("x", `resume t b {s: bool}`).lines() == [
      "field s: the publisher sends text, and the subscriber reads bool",
      `refused incompatible a connected publisher sends {s: text}`,
    ]
    expect visit("forget t b") == unknown
  })
}

test "a refusal names the first absent subscription, unless a reader is connected" with scenarios {
  refusal = `refused incompatible the absent subscription Z reads {x: bool}` + "\n"
  with_server(() => {
    for name in ["b", "Z", "a"] { expect visit("resume t {name} \{x: bool}") == "ok new\n" }
    expect send("later", `resume t A {y: bool}`) == "ok new\n"
    for line in [`resume t b {x: bool}`, `subscribe t {x: bool}`] {
      expect send("a", line).starts_with("ok")
      expect send_last("shop", `publish t {}`).contains(`a connected subscriber reads {x: bool}`)
      leave("a")
      expect send_last("shop", `publish t {}`).ends_with(refusal)
    }
  })
}

test "absent subscriptions count among the 32, but not against themselves" with scenarios {
  with_server(() => {
    for v in 1..=32 {
      expect visit("resume crowd s{v} \{v: int8 = {v}}") == "ok new\n"
    }

    expect send_last("x", `resume crowd s33 {v: int8 = 33}`)
      .starts_with("refused too-many-versions ")
    expect visit("forget crowd s33") == unknown
    expect visit(`resume crowd s1 {v: int8 = 33}`) == "ok 0\n"

    // Another subscriber has its old version.
    expect send("plain", `subscribe crowd {v: int8 = 2}`) == "ok\n"
    expect visit(`publish crowd {}` + "\n" + `send {}`) == "ok\nok 33\n"
    expect send_last("x", `resume crowd s2 {}`).starts_with("refused too-many-versions ")
    expect send_last("x", `resume crowd s2 {v: int8}`).contains("refused incompatible waiting ")
    expect visit(`resume crowd s2 {v: int8 = 2}`).lines() == ["ok 1", `event 1 {"v":2}`]
  })
}

test "a publisher's version counts while an event that was sent in it waits" with scenarios {
  one_more = `publish many {v: int8 = 33}`
  with_server(() => {
    expect visit(`resume many keep {}`) == "ok new\n"
    for v in 1..=32 {
      expect visit("publish many \{v: int8 = {v}}\nsend \{}") == "ok\nok 1\n"
    }

    expect send_last("x", one_more).starts_with("refused too-many-versions ")
    expect visit(`publish many {v: int8 = 1}`) == "ok\n"
    expect send("j", `resume many keep {v: int16}`)
      == "ok 32\n" + List.filled_by(32, i => "event {i + 1} \{\"v\":{i + 1}}\n").join("")
    expect send("j", "ack 1") == ""
    leave("j")
    expect visit(one_more) == "ok\n"

    // A version that comes back counts once, and forgetting frees them all.
    expect visit("publish many \{v: int8 = 2}\nsend \{}") == "ok\nok 1\n"
    expect visit("{one_more}\nsend \{}") == "ok\nok 1\n"
    expect send_last("x", `publish many {v: int8}`).starts_with("refused too-many-versions ")
    expect visit("forget many keep\npublish many \{}") == "ok 33\nok\n"
  })
}
