// What a subscriber hears once it has been cut off.
import server/scenarios { wait, write_bytes_until }
import ./steps {
  LetterCount, bad_ack, in_use, leave, letters, receive, resume_a, send, send_last, send_letters,
  send_without_waiting, subscribe_t, too_slow, visit, with_backlog, with_server,
}

// One step in the model of what each connection hears.
type HearingStep = publish(LetterCount) | ack(u8) | come_back
type HearingSteps = List<HearingStep> where it.size <= 16

test "a subscriber that stops reading is cut off with no gap, and delays nobody" with scenarios {
  set_time_limit(120s)
  with_server(() => {
    // Its default makes each event 60 KB, so about 280 of them fill its outbox.
    padding = "x".repeat(60_000)
    expect send("slow", "subscribe orders \{id: int32, pad: text = \"{padding}\"}") == "ok\n"
    expect send("fast", `subscribe orders {id: int32}`) == "ok\n"
    expect send("shop", `publish orders {id: int32}`) == "ok\n"
    replies = send("shop", List.filled_by(300, id => "send \{\"id\":{id}}").join("\n"))
    taken = replies.count("ok 2\n")
    expect 270 <= taken < 300
    expect replies == "ok 2\n".repeat(taken) + "ok 1\n".repeat(300 - taken)
    expect receive("fast") == List.filled_by(300, id => "event \{\"id\":{id}}\n").join("")

    backlog = write_bytes_until("slow", "", 10s, reply => reply.is_closed())
    expected = List.filled_by(taken, id => "event \{\"id\":{id},\"pad\":\"{padding}\"}\n").join("")
    is_complete = backlog.bytes() == expected + too_slow
    expect is_complete and backlog.is_closed()
  })
}

test "a subscription that's cut off while it's connected is told once, and stays" with scenarios {
  with_backlog(4096, () => {
    expect send("a", resume_a) == "ok new\n"
    expect send_letters([1000, 961]) == ["ok 1", "ok 1"]
    expect receive("a") == "event 1 {letters(1000)}\nevent 2 {letters(961)}\n"
    expect send_letters([0]) == ["ok 0"]
    expect receive("a") == too_slow
    expect send_letters([0]) == ["ok 0"]
    wait(10m)
    expect receive("a") == ""
    expect visit("forget t a") == in_use
    leave("a")
    expect visit("forget t a") == "ok 2\n"
  })
}

test "a subscription that ends while its last event is being written is still told" with scenarios {
  (line, last_words) = each(("ack 1\n", ""), ("ack 2\n", bad_ack))
  with_backlog(4096, () => {
    expect send("a", resume_a) == "ok new\n"
    expect send_letters([200_000, 0]) == ["ok 1", "ok 0"]
    is_whole = send_without_waiting("a", line) + send_last("a", "")
      == "event 1 {letters(200_000)}\n" + too_slow + last_words
    expect is_whole
  })
}

test "each return to a cut-off subscription is told after the last event that was kept"
    with scenarios {
  (first, second) = ("event 1 {letters(1000)}\n", "event 2 {letters(961)}\n")
  with_backlog(4096, () => {
    expect visit(resume_a) == "ok new\n"
    expect send_letters([1000, 961, 0]) == ["ok 1", "ok 1", "ok 0"]
    expect send("a", resume_a) == "ok 2\n" + first + second + too_slow
    expect send("a", "ack 1") == ""
    leave("a")
    expect send("a", resume_a) == "ok 1\n" + second + too_slow
    expect send_last("a", "ack 2") == ""
    expect send_last("a", resume_a) == "ok 0\n" + too_slow
  })
}

test "a subscription that was cut off is told so until it's forgotten" with scenarios {
  set_time_limit(120s)
  (resume, json) = (`resume big slow {s: text}`, letters(1_000_000))
  with_server(() => {
    expect visit(resume) == "ok new\n"
    expect send("f", `publish big {s: text}`) == "ok\n"
    for i in 0..10 { expect send("f", "send {json}") == "ok {Int(i < 8)}\n" }
    is_whole = send("e", resume)
      == "ok 8\n" + List.filled_by(8, i => "event {i + 1} {json}\n").join("") + too_slow
    expect is_whole
    expect send("e", "ack 7") == ""
    expect send("f", `send {"s":""}`) == "ok 0\n"
    expect send_last("e", "ack 8") == ""
    expect send_last("e", resume) == "ok 0\n" + too_slow
    expect send_last("e", `resume big slow {}`) == "ok 0\n" + too_slow
    expect send("e", "forget big slow\n{resume}") == "ok 0\nok new\n"
    expect send("f", `send {"s":""}`) == "ok 1\n"
    expect receive("e").lines() == [`event 1 {"s":""}`]
  })
}

test "a subscription that has ended keeps publishers out until it's forgotten" with scenarios {
  with_backlog(4096, () => {
    expect send("a", resume_a) == "ok new\n"
    expect send_letters([1000, 1000]) == ["ok 1", "ok 0"]
    expect receive("a") == "event 1 {letters(1000)}\n" + too_slow
    expect send_last("a", "ack 1") == ""
    expect send_last("x", `publish t {}`).lines() == [
      "field s: the subscriber requires it, and the publisher doesn't have it",
      `refused incompatible the absent subscription a reads {s: text}`,
    ]
    expect visit("forget t a") == "ok 0\n"
    expect visit(`publish t {}`) == "ok\n"
  })
}

test "a stuck subscriber that's cut off keeps publishers out until its connection ends"
    with scenarios {
  with_backlog(500_000, () => {
    expect send("s", subscribe_t) == "ok\n"
    expect send_letters([200_000, 300_000, 300_000]) == ["ok 1", "ok 1", "ok 0"]
    expect send_last("x", `publish t {}`).contains("refused incompatible a connected subscriber ")
    wait(65s)
    expect visit(`publish t {}`) == "ok\n"
  })
}

test "whatever it acknowledges, each connection hears its events and then of any cut" (
  steps: HearingSteps,
) with scenarios {
  with_backlog(4096, () => {
    var heard = send("a", resume_a), due = "ok new\n"
    var count = 0, lines = List<Text>(), is_cut_off = false
    for step in steps {
      match step {
        :publish(size) => if send_letters([size]) == ["ok 1"] {
          count += 1
          lines.push("event {count} {letters(size)}\n")
          due.add("event {count} {letters(size)}\n")
        } else if not is_cut_off {
          is_cut_off = true
          due.add(too_slow)
        }
        :ack(which) => if lines != [] {
          lines.remove_range(0, Int(which) % (lines.size + 1))
          heard.add(send_without_waiting("a", "ack {count - lines.size}\n"))
        }
        :come_back => {
          leave("a")
          heard = send_without_waiting("a", "{resume_a}\n")
          due = "ok {lines.size}\n" + lines.join("") + if is_cut_off { too_slow } else { "" }
        }
      }

      // It's closed exactly when it's cut off and has nothing waiting.
      has_ended = is_cut_off and lines == []
      reply = write_bytes_until("a", "", 1s, so_far => so_far.is_closed())
      heard.add(reply.bytes().utf8_lossy())
      expect heard == due and reply.is_closed() == has_ended
      if has_ended { break }
    }
  })
}
