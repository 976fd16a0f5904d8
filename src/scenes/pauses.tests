// Clients that fall silent or stop reading, and which of them time out.
import server/scenarios { wait, write_bytes }
import ./steps {
  in_use, letters, publish_t, receive, resume_a, send, send_last, send_letters,
  send_without_waiting, subscribe_t, too_slow, visit, with_backlog, with_server,
}

type Pause = Int where 0 <= it <= 200
type Thousands = Int where 0 <= it <= 150

// One step for a subscriber that reads at its own pace.
type PaceStep = pause(Pause) | publish(Thousands) | read | ack
type PaceSteps = List<PaceStep> where it.size <= 12

type Ending = leaves | is_cut_off | stops_within_a_line

test "silence closes a connection that has no role, or is partway through a line" with scenarios {
  with_server(() => {
    expect send("undecided", `compare {} {}`) == "ok\n"
    expect write_bytes("shop", `publish orders {}` + "\nsend", 1s).bytes() == "ok\n"
    expect write_bytes("a", `subscribe orders {}` + "\nsub", 1s).bytes() == "ok\n"
    wait(50s)
    for name in ["undecided", "shop", "a"] { expect not write_bytes(name, "", 1s).is_closed() }
    wait(10s)
    for name in ["undecided", "shop", "a"] { expect write_bytes(name, "", 1s).is_closed() }
  })
}

test "a subscriber may pause for as long as it likes" with scenarios {
  json = letters(200_000)
  with_server(() => {
    for name in ["slow", "stuck"] { expect send(name, subscribe_t) == "ok\n" }
    expect send("shop", publish_t) == "ok\n"
    expect send("shop", "send {json}") == "ok 2\n"
    wait(55s)
    is_whole = receive("slow") == "event {json}\n"
    expect is_whole
    wait(10m)
    expect send("shop", `send {"s":""}`) == "ok 2\n"
    expect receive("slow") == `event {"s":""}` + "\n"
    has_both = receive("stuck") == "event {json}\n" + `event {"s":""}` + "\n"
    expect has_both
  })
}

test "a named subscriber may pause for as long as it likes, but not within a line" with scenarios {
  json = letters(200_000)
  with_server(() => {
    for name in ["slow", "stuck"] {
      expect send(name, "resume t {name} \{s: text}") == "ok new\n"
    }

    expect write_bytes("half", "resume u half \{}\nack", 1s).bytes() == "ok new\n"
    expect visit("publish t \{s: text}\nsend {json}") == "ok\nok 2\n"
    wait(52s)
    expect visit("forget t stuck\nforget u half") == in_use + in_use
    is_whole = receive("slow") == "event 1 {json}\n"
    expect is_whole
    wait(10s)
    expect visit("forget t stuck\nforget u half\nforget t slow") == in_use + "ok 0\n" + in_use
    wait(10m)
    is_still_whole = receive("stuck") == "event 1 {json}\n"
    expect is_still_whole
  })
}

// A socket holds 64 KB, so most of these leave a write stuck.
test "whatever its pace, a subscriber within its backlog keeps its connection and its events" (
  is_named: Bool,
  steps: PaceSteps,
) with scenarios {
  set_time_limit(120s)
  with_backlog(16 << 20, () => {
    expect send("a", if is_named { resume_a } else { subscribe_t }).starts_with("ok")
    var due = "", heard = "", count = 0
    for step in steps + [:publish(0), :read] {
      match step {
        :pause(seconds) => wait(1s * seconds)
        :publish(thousands) => {
          expect send_letters([1000 * thousands]) == ["ok 1"]
          count += 1
          due.add("event {if is_named { "{count} " } else { "" }}{letters(1000 * thousands)}\n")
        }
        :read => heard.add(receive("a"))
        :ack => if is_named {
          heard.add(send_without_waiting("a", "ack {heard.count("\n")}\n"))
        }
      }
    }

    is_whole = heard == due
    expect is_whole
  })
}

test "a subscriber that leaves but never reads again soon stops holding publishers back"
    with scenarios {
  with_server(() => {
    expect send("stuck", subscribe_t) == "ok\n"
    expect send("shop", publish_t) == "ok\n"
    expect send("shop", "send {letters(200_000)}") == "ok 1\n"
    _ = send_without_waiting("stuck", "goodbye\n")
    expect send_last("next", `publish t {}`).contains("refused incompatible")
    wait(90s)
    expect send("next", `publish t {}`) == "ok\n"
  })
}

test "a subscriber that has ended is reset once its connection has taken nothing for 60 s"
    with scenarios {
  is_named = each(false, true)
  ending = each(Ending.all)
  is_late = each(false, true)
  with_backlog(500_000, () => {
    expect send("a", if is_named { resume_a } else { subscribe_t }).starts_with("ok")
    expect send_letters([200_000]) == ["ok 1"]
    var heard = match ending {
      :leaves => send_without_waiting("a", "goodbye\n")
      :stops_within_a_line => send_without_waiting("a", "ac")
      :is_cut_off => {
        expect send_letters([300_000, 300_000]).last() == "ok 0"
        ""
      }
    }

    wait(if is_late { 65s } else { 55s })
    rest = write_bytes("a", "", 1s)
    heard.add(rest.bytes().utf8_lossy())
    has_the_event = heard.contains("{letters(200_000)}\n")
    expect has_the_event == not is_late
    expect rest.is_closed() or not is_late
  })
}

test "a subscriber that's cut off after a long pause has only a moment to read" with scenarios {
  (is_named, is_late) = (each(false, true), each(false, true))
  with_backlog(500_000, () => {
    expect send("a", if is_named { resume_a } else { subscribe_t }).starts_with("ok")
    expect send_letters([200_000]) == ["ok 1"]
    wait(10m)
    expect send_letters([300_000, 300_000]).last() == "ok 0"
    wait(if is_late { 5s } else { 1s })
    is_told = receive("a").ends_with(too_slow)
    expect is_told == not is_late
  })
}
