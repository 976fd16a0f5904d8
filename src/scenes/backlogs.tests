// How much may wait for a subscriber, and exactly which event cuts it off.
import sim
import tasks
import server/scenarios { wait, write_bytes }
import ./steps {
  LetterCount, leave, letters, publish_t, receive, resume_a, send, send_last, send_letters,
  subscribe_t, too_slow, visit, with_backlog,
}

type SmallBacklog = Int where 4096 <= it <= 8192
type OneOfTwo = Int where 0 <= it < 2
type EventCount = Int where 0 <= it <= 1

// One step in the model that adds up a backlog.
type SumStep = publish(LetterCount) | read_and_ack(u8)
type SumSteps = List<SumStep> where it.size <= 16

// An event or an ack, in the race between two publishers and two subscriptions.
type Arrival = event(publisher: OneOfTwo) | ack(subscription: OneOfTwo, left_waiting: EventCount)
type Arrivals = List<Arrival> where it.size <= 10
type Rounds = List<Arrivals> where it.size <= 3

test "events may fill a backlog of the chosen size to the last byte" with scenarios {
  with_backlog(4096, () => {
    expect visit(resume_a) == "ok new\n"
    expect send_letters([1000, 961, 0]) == ["ok 1", "ok 1", "ok 0"]
    expect send("a", resume_a)
      == "ok 2\nevent 1 {letters(1000)}\nevent 2 {letters(961)}\n" + too_slow
    expect send_last("a", "ack 2") == ""
  })
}

test "an event that's one byte too many cuts a subscription off" with scenarios {
  with_backlog(4097, () => {
    expect visit(resume_a) == "ok new\n"
    expect send_letters([1000, 962, 0]) == ["ok 1", "ok 0", "ok 0"]
    expect visit("forget t a") == "ok 1\n"
  })
}

test "each subscription has the chosen size to itself, and an upgrade may exceed it"
    with scenarios {
  with_backlog(4096, () => {
    for line in [resume_a, `resume t b {}`] { expect visit(line) == "ok new\n" }
    expect send_letters([1000, 1000, 1000, 1000]) == ["ok 2", "ok 1", "ok 1", "ok 0"]
    expect send("b", `resume t b {s: text}`)
      == "ok 3\n" + List.filled_by(3, i => "event {i + 1} {letters(1000)}\n").join("") + too_slow
  })
}

test "a large event cuts off nobody who has caught up, however small the backlog" with scenarios {
  set_time_limit(120s)
  with_backlog(4096, () => {
    expect send("s", subscribe_t) == "ok\n"
    expect send("a", resume_a) == "ok new\n"
    for i, count in [5000, 1_000_000, 0] {
      expect send_letters([count]) == ["ok 2"]
      is_whole = receive("s") == "event {letters(count)}\n"
        and receive("a") == "event {i + 1} {letters(count)}\n"
      expect is_whole
      expect send("a", "ack {i + 1}") == ""
    }
  })
}

test "bursts from several publishers don't overflow a small backlog that's being written"
    with scenarios {
  // The socket holds all of these, though the last is over the backlog's size by itself.
  counts: List<Size> = List.filled(20, 170) + [3000, 0, 5000]
  burst = counts.map(count => "send {letters(count)}").join("\n")
  with_backlog(4096, () => {
    expect send("s", subscribe_t) == "ok\n"
    expect send("q", publish_t) == "ok\n"
    replies = simulate(only: [], () => {
      // A write that ends late is a slow subscriber's, and nobody waits for it.
      sim.set_max_delay(0s)
      tasks.all(() => send("p", burst), () => send("q", burst))
    })

    expect replies == ("ok 1\n".repeat(counts.size), "ok 1\n".repeat(counts.size))
    expect receive("s").lines().map(line => copy line).sorted()
      == (counts + counts).map(count => "event {letters(count)}").sorted()
  })
}

test "a subscription is cut off where a plain sum of its events says" (
  size: SmallBacklog,
  steps: SumSteps,
) with scenarios {
  with_backlog(size, () => {
    expect visit(resume_a) == "ok new\n"
    var kept = List<Int>(), acknowledged = 0, is_cut_off = false
    for step in steps {
      waiting = copy kept[acknowledged..]
      match step {
        :publish(count) => {
          total = (waiting + [count]).sum(each => (each + 15) + 64 + (each + 8))
          if total > size and waiting != [] { is_cut_off = true }
          if not is_cut_off { kept.push(count) }
          expect send_letters([count]) == ["ok {Int(not is_cut_off)}"]
        }
        :read_and_ack(which) => {
          events = List.filled_by(
            waiting.size,
            i => "event {acknowledged + i + 1} {letters(waiting[i])}\n",
          )
          acknowledged += Int(which) % (waiting.size + 1)
          var heard = send("a", resume_a)
          if waiting != [] { heard += send("a", "ack {acknowledged}") }
          leave("a")
          ending = if is_cut_off { too_slow } else { "" }
          expect heard == "ok {waiting.size}\n" + events.join("") + ending
        }
      }
    }
  })
}

test "acks make room in a small backlog" with scenarios {
  with_backlog(4096, () => {
    expect visit(resume_a) == "ok new\n"
    for n in 1..=10 {
      expect send_letters([1000]) == ["ok 1"]
      expect send("a", resume_a) == "ok 1\nevent {n} {letters(1000)}\n"
      expect send("a", "ack {n}") == ""
      leave("a")
    }
  })
}

// The broker is paused while each round arrives, so it finds all of it at once. A backlog holds
// four of these events, and one is only sent if it fits by the acks that came before it.
test "no subscription is cut off for events that it has acknowledged, whichever is read first" (
  rounds: Rounds,
) with scenarios {
  with_backlog(8192, () => {
    for name in 0..2 {
      expect send("reader-{name}", "resume t {name} \{s: text}") == "ok new\n"
      expect send("shop-{name}", publish_t) == "ok\n"
    }

    expect send_letters([900, 900, 900]) == ["ok 2", "ok 2", "ok 2"]
    var sent = 3, acknowledged = [0, 0]
    for arrivals in rounds {
      for name in 0..2 { expect not receive("reader-{name}").contains("refused") }
      delivered = sent
      var replies_due = [0, 0]
      scenarios.main_host().pause(10s)
      for arrival in arrivals + [:ack(0, 1), :ack(1, 0), :event(0), :event(1)] {
        match arrival {
          :ack(name, left_waiting) => {
            _ = write_bytes("reader-{name}", "ack {delivered - left_waiting}\n", 0s)
            acknowledged[name] = max(acknowledged[name], delivered - left_waiting)
          }
          :event(name) => if acknowledged.all(number => sent - number < 4) {
            _ = write_bytes("shop-{name}", "send {letters(900)}\n", 0s)
            sent += 1
            replies_due[name] += 1
          }
        }
      }

      wait(10s)
      for name in 0..2 {
        expect receive("shop-{name}") == "ok 2\n".repeat(replies_due[name])
      }
    }
  })
}
