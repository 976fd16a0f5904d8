# Mixed version event broker

A TCP broker for teams that upgrade on different days. Each client declares its version of a topic's
record when it connects. A subscriber gets every event converted to its own version, and a newcomer
that would clash with a client that's there is refused and told which fields are at fault, whichever its role.
A named subscription keeps its place while its service restarts or upgrades. Nothing outlasts the
broker, and there are no accounts, so listen only where you trust the clients.

    stet build
    tmp/main --listen 127.0.0.1:7400

`--backlog BYTES` chooses how much may wait for each subscriber, plain or named, before it's cut off.
It's a whole number from 4096 to 268435456 (256 MiB), and is 16777216 (16 MiB) by default. It sets no
memory aside. An empty backlog takes any one event, even one that's over that size.

The broker needs at least 48 MiB of memory, and with less it answers every newcomer `full`. Its limit is
`STET_MEMORY`, or else the container's or the machine's. Waiting events may take up to 70% of that, less
32 MiB, or less again with over 500 clients.

## What to watch for
- **Waiting events can fill memory,** even those of one absent subscription. Every topic then gets
  `full` until they're read, acknowledged or forgotten.
- **A publisher that closes without reading its replies** may lose the events that weren't answered.
- **A return straight after closing may get `in-use`,** and should be tried again.
- **A shutdown drops what's still waiting,** without a word. Connected subscribers get about 7 s.
- **A subscriber that has left or been cut off is reset** once output has waited 60 s with its connection
  taking none. A very slow reader can meet that limit, since a connection takes data in large steps: at
  ten small events a second, those can be over a minute apart. Time alone ends no other subscriber, even
  one that reads nothing.
- **Those 60 s include the time before it left or was cut off,** so a subscriber that has long been stuck
  is reset within seconds, unless it reads by then.
- **A misspelled field silently gets the reader's default,** if it has one. So does a field that was
  renamed without `was`.
- **Acknowledging a full 256 MiB backlog at once** can hold up every topic for half a second or more.
- **Hundreds of clients that stop in mid-line** while memory is full may be closed.

## Try it
Run `nc 127.0.0.1 7400` in three terminals, and type the lines marked `>`. First, a subscriber:

    > subscribe orders {id: int64, buyer was client: text, to: {city: text, floor: int8 = 0}}
    ok

Then a publisher of an older version:

    > publish orders {id: int32, client: text, to: {city: text}}
    ok
    > send {"id": 7, "client": "Ann", "to": {"city": "Oslo"}}
    ok 1

The subscriber gets:

    event {"id":7,"buyer":"Ann","to":{"city":"Oslo","floor":0}}

This publisher would break it:

    > publish orders {id: uint64, buyer: text, to: {floor: int8}}
    field id: the publisher's uint64 would be narrowed to int64
    field to.city: the subscriber requires it, and the publisher doesn't have it
    refused incompatible a connected subscriber reads {id: int64, buyer was client: text, to: {city: text, floor: int8 = 0}}

## Protocol
Each message is a line of UTF-8. A connection takes one role on one topic, and keeps it until it closes.

| Command | When | Reply |
|-|-|-|
| `subscribe TOPIC VERSION` | Before taking a role | `ok`, and then `event JSON` for each event |
| `resume TOPIC NAME VERSION` | Before taking a role | `ok new`, or `ok K` with K events waiting, and then `event N JSON` for each event |
| `ack N` | After `resume` | None |
| `forget TOPIC NAME` | Before taking a role | `ok K`, having dropped K events |
| `publish TOPIC VERSION` | Before taking a role | `ok` |
| `send JSON` | As a publisher | `ok N`, once it's queued for N subscribers, connected or absent |
| `compare VERSION VERSION` | Before taking a role | `ok` if the second can read the first |

Any reply may instead be `refused CODE EXPLANATION`. The codes are `incompatible`, which comes after a
`field` line for each fault, `bad-command`, `bad-topic`, `bad-name`, `bad-version`, `bad-event`,
`bad-ack`, `in-use`, `unknown`, `too-long`, `too-many-versions`, `too-slow` and `full`. A refusal
closes the connection, apart from an `incompatible` for `compare`, a `bad-event` or `full` for `send`,
an `in-use` or `unknown` for `forget`, and a `too-slow` for a subscription that has events waiting.

A version is `{FIELD, …}`, and a field is `NAME [was FORMER_NAME]… : TYPE [= JSON_DEFAULT]`. A type is
`bool`, `text`, `int8` to `int64`, `uint8` to `uint64`, `float32`, `float64` or a nested `{…}`. There are
no lists, nulls or enums.

- **Renames.** A subscriber's field comes from the publisher's field of the same name, or else from
  the only one with which it shares a current or former name. Either side may have the `was`.
- **No field fills two.** If two or more fields of a subscriber's record would come from the same
  publisher's field, the pair is incompatible and each of them is at fault, even one that has a default
  or the same current name. So `{total: int64, net: int64}` can't read `{net was total: int64}`.
- **Defaults.** If the publisher has no such field, the subscriber needs a default. Fields that the
  subscriber doesn't declare are left out.
- **Numbers.** A type widens to any that holds all of its values exactly. So `int32` widens to
  `int64` and `float64`, but not to `uint64` or `float32`.

The limits are 1 MiB for a client's line, 32 versions on each side of a topic, and the chosen backlog
for a subscriber. A version has up to 64 KiB, 1,000 names and 16 levels. An `event` line has at most
1,179,648 bytes (1 MiB + 128 KiB), which is a client's longest line plus the names and defaults of two
versions. NOTES.md has the smaller rules.

## Named subscriptions
A plain subscriber only gets events while it's connected. `resume` creates a subscription that lasts
until it's forgotten, or returns to one. Its name belongs to its topic and is spelled like a topic's,
and one connection may have it at a time.

- **Events** are numbered from 1, and wait until `ack N` covers them. Each return first delivers those
  that are waiting, with the same numbers. An `ack` above any number yet delivered is a `bad-ack`.
- **While it's absent,** its version still keeps publishers out, and counts among the subscribers' 32.
  A publisher's version counts among the publishers' 32 while any event sent in it is waiting.
- **It may return in another version** that can read every connected publisher, and the version that
  each waiting event was sent in. Those events then arrive as if it had always had that version.
- **Its backlog** is its waiting events. Each counts as its plain `event` line did when it was
  published, plus 64 bytes, plus the bytes after `send `. An event that would overflow it cuts the
  subscription off. An `ack` that arrived before the event was sent counts first.
- **If it's cut off,** `too-slow` comes straight after the last event that was kept, once on each
  connection. That stays open for acks, and closes when none of its events is left waiting.
- `ack`, leaving, `forget` and a return in the same version all work while memory is short.

## What's proved
**Reading an event** (src/meaning.stet has the definitions)
- Each field gets the value that's written under its name, or else the publisher's default. An integer
  is the one that was written, and a float keeps its digits.
- An event can be read exactly when it's valid JSON with whole characters, every required field, no
  undeclared or repeated one, the right kinds of value, and numbers that their types have room for.
  Whether a float has room is only tested.

**Converting it** (src/compatibility.stet)
- It fits the subscriber's version. Each value is the publisher's for that field, unchanged, or else
  the subscriber's default for a field that the publisher doesn't have.
- No value reaches a subscriber in more than one field. A boolean, text or number is in the converted
  event no more often than in the event that was read and the subscriber's own defaults together.
- One number type widens to another exactly when that holds all of its values. The table of their
  ranges is only tested.
- When it's published, it's converted at most once for each distinct reader version, named or plain.

**Who is on a topic**
- Every publisher on a topic can be read by every subscriber on it, connected or absent. A `publish` or
  `subscribe` is called incompatible exactly when it would break that with a client that's there.
- A join adds just that client, a leave removes just that client, and a refusal changes neither who is
  there nor anyone's events. A client that has been removed keeps nobody out.
- A connection sends or gets events only as the client that it was admitted as, so one that's
  refused sends nothing.

**Delivering it**
- An event is refused only if it can't be read in its publisher's version, or memory is short. It then
  reaches nobody. Measuring the spare memory, and answering every `send` until a shutdown begins, are
  only tested.
- Otherwise one line, in the subscriber's own version, is queued for each subscriber of the topic, and
  for nobody else. That leaves out any that this event or an earlier one cut off. `ok N` counts the rest.
- Every subscriber's backlog, plain or named, has the size that the broker started with. It holds more
  than that only while it has just one event, and no event cuts off a subscriber with none waiting.
- A plain subscriber with lines waiting is cut off exactly when one more would take its backlog past
  that size, counting 64 bytes extra for each line. No later line is queued for it.
- Its lines are written to its socket once, in order and unchanged, however many writes that takes. A cut
  is reported only after the last.

**Keeping a subscription's place** (src/subscription.stet and src/broker_named.stet)
- A subscription keeps every event until it's cut off, and none after. If it has events waiting, it's
  cut off exactly when one more would take its backlog past its size.
- Disconnecting, returning and changing version drop no event and change no number. After a return,
  events are handed out once and in order from the oldest that's unacknowledged, and never one that has
  been acknowledged. An ack's number is refused exactly when it's above all that were ever handed out.
- Each connection of a cut-off subscription is handed one notice, next after its last event, whatever
  has been acknowledged. Writing it, and closing the connection, are only tested.
- Each event is handed out in the subscription's present version, by the same rules as for a connected
  subscriber.
- An absent subscription is never refused in the version that it left with, even as `full`. Another
  version is called incompatible only if it can't read a connected publisher or a waiting event, and
  the event that's named is the oldest such.
- Forgetting removes just that subscription, and is refused exactly when it's connected or unknown.

**Where the proofs stop**
- They don't say that a connection stays open. That neither time nor a lack of memory resets one is only
  tested. A plain subscriber that's reset loses what was queued.
- They count an event as acknowledged once the broker has read the `ack`. That it does so before a later
  event can cut the subscription off is only tested.
- They rely on the claims of Stet's libraries, such as its JSON parser's, and on the library that makes
  changes to the shared state one at a time.

## What's only tested
- Splitting a command into its topic, version and event, and parsing a version. All that's proved of a
  parsed version is that it has at most 16 levels, its fields' names differ and its defaults fit.
- Whether a float has room for a number's digits. Which text is written for an event is proved, but
  not that it's one line of JSON that others can read. Both are compared with Python (test/values.py).
- That a refusal has the right code, and names the right fields, which are compared with a plain model.
- That a client is removed, or a subscription becomes absent, when its connection ends, and that a
  subscriber is woken for new lines.
- A named subscriber's connection: putting the numbers into its lines, converting a line again after a
  stuck write, reading its acks, and writing `too-slow`. Restarts, upgrades and cuts are compared with
  plain models. Acks during a stuck write or before a reset, and the longest backlog,
  are run on the built program (test/named.py).
- That an `ack` counts before a later event, in drawn orders and on the built program (test/acks.py).
- That a slow subscriber keeps its connection, with drawn pauses and on real sockets (slow/patience.py).
- That a lack of memory resets nobody and loses nothing, with drawn crowds of subscribers and publishers
  (test/memory_crowds.py and slow/large_memory_crowds.py). The room that's kept for them rests on measurements.
- Which absent subscription a refusal names, and which versions count among a topic's 32.
- That events reach the sockets, compared with a plain list of clients, and with clients racing,
  stalling or being shut down. The same goes for the timeouts.
- How long an `event` line can be.
- Reading `--backlog`, and starting the broker with that size or the default. Cuts are compared with a
  plain sum, and sizes from the smallest to the largest are run on the built program (test/backlog.py).
- How long a join or a replay holds up other clients.
- The limits on names, versions and lines. The largest inputs, 500 subscribers, a full backlog and
  running short of memory are run on the built program (test/load.py and test/memory_refusals.py).
- That a burst of events doesn't cut off a subscriber that keeps up (test/burst.py), or a plain one
  with the smallest backlog (test/backlog.py).

The scripts in slow/ take minutes, so the gate leaves them out. After `stet build`, run one as
`PROGRAM=tmp/main PORT=7400 slow/patience.py`.
