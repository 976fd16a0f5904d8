# Reviews

## 2027-01-07, of 83bb86d
A second review of the same code, looking where the one below didn't. Two more bugs, both seen on the
built program over loopback, with default socket buffers and no `--backlog`. An event of L letters is
`{"s":"…"}`.

### Bugs, worst first
**1. Plain subscribers that stop reading can take the whole broker down for good.**
- Input: `STET_MEMORY=419430400`. Two hundred clients send `subscribe t {s: text}`, and stop reading. P
  sends `publish t {s: text}`, four events of 1,000,000 letters, and then events of 162 letters until
  one is refused, waiting for each reply. It takes seconds, and no backlog reaches its size.
- Right: P gets `full`, and each subscriber can still read every event that got `ok 200`. Once they
  have read or left, the broker takes events again. That's what happens with 140 or 240 subscribers,
  and NOTES.md says that a lack of memory gets `full`.
- Seen, every time: 32,770 events get `ok 200`, and the next gets `full`. Then all 200 subscribers are
  reset, and lose their events. The log has `task stopped: Memory`, with 429 MB in use of 400.
- It doesn't recover. Five minutes after every client had closed, a new one's `compare {} {}` still got
  no reply, and the broker was still running 15 s after SIGTERM. Killing it loses the waiting events of
  every subscription, on every topic.
- It also stops answering with 210, 220 or 230 subscribers. With 190, or with 500 in 1 GiB, about half
  of them are reset, and the broker goes on.

**2. A subscription that disconnects while memory is short stays `in-use` for good.**
- Input: `STET_MEMORY=419430400`. A sends `resume o a {n: int32}`, and B sends `resume o b {n: int32}`.
  Each reads two events. Then do as in bug 1, on topic t, with 160 subscribers. After P's `full`, A
  closes, and B sends `ack 1`. Then the 160 close, and the broker's memory falls to 5 MB.
- Right: B's ack counts, since README.md says that `ack` works while memory is nearly full. A is absent,
  so the same `resume` gets `ok 2` and its events (rule 12), and `forget o a` would work.
- Seen: B is reset, and the log has `Panic … the shared state can't grow` and `cleanup failed`. Over
  three minutes later, `resume` still gets `refused in-use` for both, and so does `forget o a`. So
  their events can never be had. Publishers still get `ok 2` until both are cut off, and nobody is told.
  `publish o {n: int64}` is refused because "a connected subscriber reads {n: int32}", though none is
  connected. Only a restart frees the names or the topic.
- A is locked out with 150 to 195 subscribers, and with 500 in 1 GiB. With 200 and no large events, it
  was in one run of five.

### For the owner to decide
Each of these was seen, and could hurt a user, but may be what you want.
- **A publisher that closes without reading its replies loses events, and sees no error.** One wrote
  100 events of 162 letters at once and closed, and 46 were published. Of ten, all were. NOTES.md says
  that a publisher has to read its replies, but only warns of when they fill its socket.
- **A broker with 32 or 44 MiB of memory listens, but can never be used.** Its first `subscribe` is
  told `full` and to try again later. 48 MiB works. README.md gives no minimum, and the ticket for
  `--backlog` has small machines in mind.
- **A shutdown that drops events exits with code 0.** For an absent subscription with 1,000 waiting, it
  logs nothing either. SIGHUP, as from a closed terminal, ends the broker with no time to read at all.
- **A quick replay in the same version holds up other topics.** With `--backlog 268435456`, one full
  backlog kept another topic's publisher waiting for 0.2 s, and eight at once for 0.5 s. With the
  default size, thirty at once did for 0.04 s.

### Tried, and found right
- Three publishers' versions at once, with eight subscriptions that returned 659 times in random
  versions, split their acks across writes, and left cleanly or abruptly. Each got all 12,000 events, in
  order and with the values that a plain subscriber got. An ack before a clean leave always counted.
- Filling memory with waiting events and emptying it three times over, by `forget`, one `ack` or many.
  The room came back each time. It also did when up to 300 stuck plain subscribers caught up.
- Two hundred idle publishers that had each sent 1 MB, forty in the middle of such a line while memory
  was full, and 24,000 topics with a subscription each.
- 1 MiB of each character that JSON writers often escape, line breaks in keys, objects with 100,000 keys,
  fields named `was`, defaults that look like HTTP or like the end of a version, and odd `ack` lines.
- Replies to events that are sent together with a bad, overlong or unfinished line.
- Bursts of 5 KB to 66 KB lines to a prompt subscriber. A second broker on the same port. SIGINT, and
  SIGTERM with a stuck subscriber that's plain, named or has just returned, and pauses for up to 3 s.

## 2027-01-07, of 857ba89
Four bugs, all seen on the built program over loopback. An event of L letters is `{"s":"…"}`, and
every version is `{s: text}` unless another is given.

### Bugs, worst first
**1. A subscriber that reads slowly but steadily is reset, and a plain one loses its events.**
- Input: no options. S sends `subscribe t {s: text}`. P sends 39,000 events of 162 letters, which count
  9.4 MB, and each gets `ok 1`. S reads ten a second without a pause, with default socket buffers.
- Right: S gets all 39,000. Its backlog stays within the size (rule 10), and NOTES.md only resets one
  that "reads nothing for 60 s".
- Seen: S is reset after 60 s. It gets 734 events and no `too-slow`, and the rest are lost. It's the same
  at 2 and 5 a second, and at 20 if S has first read 100,000 quickly. At 50 a second it gets them all.
- With `resume`, a subscriber that also sends an `ack` for every event is reset after 60 s too, having
  acknowledged about 590. Its subscription goes on keeping events.

**2. A subscription is cut off for events that it has already acknowledged.**
- Input: no options. A sends `resume t a {s: text}`, and reads 8,037 events of 1,000 letters without
  acknowledging them, which leaves room for one more. Hold the broker up with SIGSTOP. P sends one such
  event, and 50 ms later A sends `ack 8037`. Half a second after that, when TCP has confirmed that the
  ack arrived, P sends another. Then send SIGCONT.
- Right: both get `ok 1`. "An `ack` counts as soon as it arrives" (NOTES.md), so just two events are
  waiting, and rule 10 applies.
- Seen, every time: the second gets `ok 0`. A gets event 8038, and `too-slow` when it acknowledges that.
  All later events are lost to it. It's the same with `--backlog 2097152` and 1,003 events.
- It needs no signal. Keep 40,820 events of 162 letters waiting, which just fit. Then, over and over, A
  acknowledges the oldest (with TCP_NODELAY), P sends one and waits for its reply, and A reads it. A was
  cut off within 10 s in two runs of three. With `--backlog 1048576` and larger events it never was.

**3. Upgraded subscriptions that return together make the broker panic, and are reset.**
- Input: `STET_MEMORY=104857600`. Seventy subscriptions join one topic and leave. P sends six events of
  1,000,000 letters. Each subscription returns as `{s: text, v: int8 = 0}`, and leaves without an `ack`.
  Then each returns in that same version, reads its first line, and pauses.
- Right: each gets `ok 6`. README.md says that a return in the same version works while memory is nearly
  full. It does for 150 subscriptions that never changed version, in 19 MB.
- Seen: 61 or 62 get `ok 6`. The rest are reset with no reply, and each logs `Panic … the shared state
  can't grow`. Meanwhile a publisher on another topic gets `full`, with only six large events waiting.
  No waiting event is lost. It's the same with 150 subscriptions in 200 MiB, and 300 in 400 MiB.

**4. With a small backlog, publishers of large events are reset instead of being answered.**
- Input: `STET_MEMORY=104857600`, and `--backlog 4096` or `1048576`. There are no subscribers. Eighty
  publishers at once each send five events of 1,000,000 letters, waiting for each reply.
- Right: `ok 0`, or else `full` on a connection that stays open. The ticket says that the broker "still
  answers `full` when memory is short". Without the option, every event gets `ok 0`.
- Seen: ten publishers are reset with no reply, and the log has `task stopped: Memory`. So are about 105
  of 400 in 400 MiB, where again none is without the option.

### For the owner to decide
Each of these was seen, and could hurt a user, but may be what you want.
- **A named subscriber may never learn that it was cut off.** `too-slow` only comes once it has
  acknowledged everything. One that acknowledges every hundredth event just sees a quiet topic. And if
  its last `ack` comes just after SIGTERM, it's closed without being told.
- **A small backlog cuts off a prompt named subscriber.** With 4096, a burst of twenty 170-byte events
  cuts it off for good after nine, before it can acknowledge any.
- **A backlog may hold far more than its size** (the open question in NOTES.md). With 4096, an absent
  subscription kept an event of 1,000,000 letters, and the next, of none, cut it off.
- **One absent subscription can stop every topic** if the backlog is larger than memory allows. With
  256 MiB chosen and 100 MiB of memory, 18 large events made another topic's `send` and `subscribe` get
  `full`, until it was forgotten.
- **An `ack` that's sent in the same write as `resume` doesn't stop the replay.** `ack 3` sent that way
  is followed by `ok 3` and events 1 to 3.
- **Closing and returning at once may get `in-use`,** as 6 of 3,000 tries did. So a client has to retry,
  or read to the end first, and README.md doesn't say so.
- **A misspelled field with a default is silently replaced.** `{total: int64 = 0}` reads
  `{totl: int64}`, and always gets 0.

### Tried, and found right
- Odd values of `--backlog`. Floats at the ends of their ranges, with huge exponents and with 900,000
  digits. The ends of the integer types. Escapes, repeated keys, deep nesting, lines at 1 MiB and one
  byte over, and odd declarations.
- Bursts from 1 and 10 publishers to up to 1,500 plain subscribers, with the smallest backlog. Acks that
  arrive ahead of all of a publisher's events, also while a write is stuck.
- Filling 100 MiB to 1.5 GiB of memory with the smallest events, for 1 to 20,000 subscriptions. Each run
  ended in `full` or a cut, and then a replay, one `ack` for all of it, and `forget` worked.
- SIGTERM with up to 30,000 events waiting, for plain and named subscribers that take up to 5 s.
