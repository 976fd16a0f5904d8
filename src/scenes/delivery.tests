// Events on their way from publishers to connected subscribers.
import tasks
import server/scenarios { close, wait }
import ./generations { numbered }
import ./steps { letters, publish_t, receive, resume_a, send, subscribe_t, with_server }

test "an event goes to the connected subscribers of its topic" with scenarios {
  with_server(() => {
    expect send("a", `subscribe orders {id: int32}`) == "ok\n"
    expect send("b", `subscribe orders {id: int32}`) == "ok\n"
    expect send("other", `subscribe refunds {id: int32}`) == "ok\n"
    expect send("shop", `publish orders {id: int32}`) == "ok\n"
    expect send("shop", `send {"id":1}`) == "ok 2\n"
    expect receive("a") == `event {"id":1}` + "\n"
    expect receive("b") == `event {"id":1}` + "\n"
    expect receive("other") == ""

    close("a")
    wait(2h)
    expect send("shop", `send {"id":2}`) == "ok 1\n"
    expect receive("b") == `event {"id":2}` + "\n"
  })
}

test "each subscriber gets its own version of older and newer publishers' events" with scenarios {
  with_server(() => {
    first = `{id: int32, client: text, to: {city: text}}`
    second = `{id: int32, buyer was client: text, to: {city: text, floor: uint8}}`
    third = `{id: int64, buyer was client: text, to: {city: text, floor: int16 = -1}}`
    expect send("old-reader", "subscribe orders {first}") == "ok\n"
    expect send("old-writer", "publish orders {first}") == "ok\n"
    expect send("new-writer", "publish orders {second}") == "ok\n"
    expect send("new-reader", "subscribe orders {third}") == "ok\n"

    expect send("old-writer", `send {"id":1,"client":"Ann","to":{"city":"Oslo"}}`) == "ok 2\n"
    expect send("new-writer", `send {"id":2,"buyer":"Bo","to":{"city":"Rome","floor":3}}`)
      == "ok 2\n"
    expect receive("old-reader").lines() == [
      `event {"id":1,"client":"Ann","to":{"city":"Oslo"}}`,
      `event {"id":2,"client":"Bo","to":{"city":"Rome"}}`,
    ]
    expect receive("new-reader").lines() == [
      `event {"id":1,"buyer":"Ann","to":{"city":"Oslo","floor":-1}}`,
      `event {"id":2,"buyer":"Bo","to":{"city":"Rome","floor":3}}`,
    ]
  })
}

test "a bad event reaches nobody, and its publisher carries on" with scenarios {
  with_server(() => {
    expect send("a", `subscribe orders {id: int64}`) == "ok\n"
    expect send("shop", `publish orders {id: int8}`) == "ok\n"
    expect send("shop", `send {"id":128}`) == "refused bad-event id: doesn't fit int8\n"
    expect send("shop", "send").starts_with("refused bad-event bad JSON: ")
    expect send("shop", `send {"id":127}`) == "ok 1\n"
    expect receive("a") == `event {"id":127}` + "\n"
  })
}

// These lie on each side of the longest line that needs no allowance, and of one write's size.
test "events of very different sizes that come together arrive whole and in order" with scenarios {
  set_time_limit(120s)
  counts: List<Size> = [16_370, 16_371, 16_372, 16_373, 0, 65_526, 65_527, 65_528, 1_000_000, 0, 1]
  events = counts.map(count => letters(count))
  with_server(() => {
    expect send("s", subscribe_t) == "ok\n"
    expect send("a", resume_a) == "ok new\n"
    expect send("p", publish_t) == "ok\n"
    expect send("p", events.map(json => "send {json}").join("\n")) == "ok 2\n".repeat(11)
    is_whole = [
      receive("s") == events.map(json => "event {json}\n").join(""),
      receive("a") == List.filled_by(11, i => "event {i + 1} {events[i]}\n").join(""),
    ]
    expect is_whole == [true, true]
  })
}

test "subscribers agree on the order of events that are sent at once" with scenarios {
  with_server(() => {
    for name in ["a", "b"] { expect send(name, `subscribe orders {id: int32}`) == "ok\n" }
    for i in 0..3 {
      expect send("shop-{i}", `publish orders {id: int32}`) == "ok\n"
    }

    replies =
      simulate(only: [], () => tasks.map_index(3, i => send("shop-{i}", "send \{\"id\":{i}}")))
    expect replies == ["ok 2\n", "ok 2\n", "ok 2\n"]

    events = receive("a")
    expect events.lines().sorted() == [`event {"id":0}`, `event {"id":1}`, `event {"id":2}`]
    expect receive("b") == events
  })
}

test "a subscriber that joins amid events and departures misses none after its first"
    with scenarios {
  with_server(() => {
    expect send("shop", `publish orders {n: int16}`) == "ok\n"
    for name in ["early", "leaver"] { expect send(name, `subscribe orders {n: int16}`) == "ok\n" }
    (_, _, greeting) = simulate(
      only: [],
      () => tasks.all(
        () => for n in 0..3 {
          expect send("shop", "send {numbered(:first, n)}").starts_with("ok ")
        },
        () => close("leaver"),
        () => send("late", `subscribe orders {n: int16}`),
      ),
    )
    expect send("shop", "send {numbered(:first, 3)}") == "ok 2\n"

    all = List.filled_by(4, n => "event {numbered(:first, n)}\n")
    expect receive("early") == all.join("")
    heard = greeting + receive("late")
    expect heard.count("event ") >= 1
    expect heard == "ok\n" + all.last_items(heard.count("event ")).join("")
  })
}
