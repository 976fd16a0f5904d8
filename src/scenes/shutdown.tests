// What clients get when the broker is told to stop.
import tasks
import server/scenarios { checkpoint, send_sigterm, wait, write_bytes, write_bytes_until }
import ./steps { letters, publish_t, receive, resume_a, send, subscribe_t, with_server }

type Seconds = Int where 0 <= it <= 3

// Returns all the replies that come before the connection is closed.
fn send_slowly(connection: Str, pieces: [Text]) -> Text {
  var replies = ""
  for piece in pieces {
    reply = write_bytes_until(connection, piece, 1s, so_far => so_far.is_closed())
    replies.add(reply.bytes().utf8_lossy())
    if reply.is_closed() { break }
  }

  replies
}

test "a shutdown doesn't wait for idle clients" with scenarios {
  with_server(() => {
    expect send("a", `subscribe orders {id: int32}`) == "ok\n"
    expect send("shop", `publish orders {id: int32}`) == "ok\n"
    since = checkpoint()
    send_sigterm()
    expect since.exit_codes() == [0]
    expect checkpoint().at - since.at < 1000
  })
}

test "a shutdown doesn't wait for an idle subscription, or long for a stuck one" with scenarios {
  (size, most_ms) = each((1, 1000), (200_000, 9000))
  with_server(() => {
    expect send("a", resume_a) == "ok new\n"
    expect send("shop", publish_t) == "ok\n"
    expect send("shop", "send {letters(size)}") == "ok 1\n"
    since = checkpoint()
    send_sigterm()
    expect checkpoint().at - since.at < most_ms
  })
}

test "a shutdown first delivers the events that were accepted" with scenarios {
  with_server(() => {
    expect send("a", subscribe_t) == "ok\n"
    expect send("shop", publish_t) == "ok\n"
    json = letters(50_000)
    for _ in 0..6 { expect send("shop", "send {json}") == "ok 1\n" }

    (_, backlog) = simulate(
      only: [],
      () => tasks.all(
        () => send_sigterm(),
        () => {
          wait(1s)
          write_bytes_until("a", "", 10s, reply => reply.is_closed())
        },
      ),
    )
    expect backlog.bytes().utf8_lossy().count("event {json}\n") == 6
  })
}

test "a shutdown first delivers a connected subscription's events" with scenarios {
  json = letters(50_000)
  with_server(() => {
    expect send("a", resume_a) == "ok new\n"
    expect send("shop", publish_t) == "ok\n"
    for _ in 0..6 { expect send("shop", "send {json}") == "ok 1\n" }
    (_, backlog) = tasks.all(
      () => send_sigterm(),
      () => {
        wait(6s)
        write_bytes_until("a", "ack 1\n", 10s, reply => reply.is_closed())
      },
    )
    is_whole = backlog.bytes() == List.filled_by(6, i => "event {i + 1} {json}\n").join("")
    expect is_whole
  })
}

test "a shutdown gives a subscriber about 7 s, and doesn't wait longer for one" with scenarios {
  json = letters(200_000)
  with_server(() => {
    for name in ["slow", "stuck"] { expect send(name, subscribe_t) == "ok\n" }
    expect send("shop", publish_t) == "ok\n"
    for _ in 0..2 { expect send("shop", "send {json}") == "ok 2\n" }

    since = checkpoint()
    (_, backlog) = tasks.all(
      () => send_sigterm(),
      () => {
        wait(6s)
        write_bytes_until("slow", "", 1s, reply => reply.is_closed())
      },
    )
    expect backlog.bytes().utf8_lossy().count("event {json}\n") == 2
    expect checkpoint().at - since.at < 9000
  })
}

test "an event that races with a shutdown is delivered if it was counted" with scenarios {
  with_server(() => {
    expect send("a", `subscribe orders {}`) == "ok\n"
    expect send("shop", `publish orders {}`) == "ok\n"
    (replies, _, events) = simulate(
      only: [],
      () => tasks.all(
        () => send("shop", List.filled(5, `send {}`).join("\n")),
        () => send_sigterm(),
        () => write_bytes_until("a", "", 10s, reply => reply.is_closed()).bytes().utf8_lossy(),
      ),
    )
    expect replies == "ok 1\n".repeat(events.count(`event {}`))
  })
}

test "a publisher that sends on through a shutdown isn't told ok for a lost event" with scenarios {
  with_server(() => {
    expect send("a", `subscribe orders {}`) == "ok\n"
    expect write_bytes("shop", `publish orders {}` + "\nsend ", 1s).bytes() == "ok\n"
    (_, replies) = tasks.all(
      () => send_sigterm(),
      () => {
        wait(1s)
        List.filled_by(3, _ => write_bytes("shop", `{}` + "\nsend ", 1s).bytes().utf8_lossy())
      },
    )
    expect replies.join("") == "ok 1\n".repeat(receive("a").count("event "))
  })
}

// The publisher's stream is cut in three at any two places, and a piece arrives each second.
test "whenever a shutdown comes, each subscriber gets exactly the events that were answered" (
  cuts: [u8; 2],
  is_large: Bool,
  stop_after: Seconds,
  read_after: [Seconds; 2],
) with scenarios {
  note = "x".repeat(if is_large { 70_000 } else { 0 })
  events = List.filled_by(4, n => "\{\"n\":{n},\"note\":\"{note}\"}\n")
  stream = events.map(json => "send {json}").join("")
  ends = [0] + cuts.sorted().map(cut => stream.size * Int(cut) / 255) + [stream.size]
  with_server(() => {
    for i in 0..2 {
      expect send("{i}", `subscribe orders {n: int8, note: text}`) == "ok\n"
    }

    expect send("shop", `publish orders {n: int8, note: text}`) == "ok\n"
    (replies, _, heard) = tasks.all(
      () => send_slowly("shop", List.filled_by(3, i => copy stream[ends[i]..ends[i + 1]])),
      () => {
        wait(1s * stop_after)
        send_sigterm()
      },
      () => tasks.map_index(2, i => {
        wait(1s * read_after[i])
        write_bytes_until("{i}", "", 20s, reply => reply.is_closed()).bytes().utf8_lossy()
      }),
    )
    answered = replies.count("\n")
    expect replies == "ok 2\n".repeat(answered)
    due = events[..answered].map(json => "event {json}").join("")
    is_whole = heard.map(text => text == due)
    expect is_whole == [true, true]
  })
}
