# Mixed version event broker

This is a TCP server that passes events from publishers to subscribers, for teams that upgrade their
services on different days. Each client declares its version of a topic's record when it connects,
and a subscriber gets every event converted to its own version. A newcomer of either role that would
clash with a client that's already there is refused, and is told which fields are at fault. A subscriber
may also take a name, and then its events wait for it while its service restarts or upgrades.

Nothing outlasts the broker, and there are no accounts, so listen only where you trust the clients.

## Try it
Build the broker and start it:

    stet build
    tmp/main --listen 127.0.0.1:7400

Run `nc 127.0.0.1 7400` in three more terminals, and type what follows each `>`. In the first,
subscribe to a topic:

    > subscribe orders {id: int64, buyer was client: text, to: {city: text, floor: int8 = 0}}
    ok

In the second, publish an event in an older version:

    > publish orders {id: int32, client: text, to: {city: text}}
    ok
    > send {"id": 7, "client": "Ann", "to": {"city": "Oslo"}}
    ok 1

The first terminal gets it, with one field renamed and another filled in:

    event {"id":7,"buyer":"Ann","to":{"city":"Oslo","floor":0}}

In the third, try a publisher that would break that subscriber. The broker refuses it and hangs up:

    > publish orders {id: uint64, buyer: text, to: {floor: int8}}
    field id: the publisher's uint64 would be narrowed to int64
    field to.city: the subscriber requires it, and the publisher doesn't have it
    refused incompatible a connected subscriber reads {id: int64, buyer was client: text, to: {city: text, floor: int8 = 0}}

Start `nc` again in the third terminal, pressing Ctrl-C first if it's still running. Create a
subscription that's named `billing`:

    > resume orders billing {id: int32, client: text}
    ok new

Press Ctrl-C there, as if its service had stopped. In the second terminal, send another event, which
is queued for both subscribers:

    > send {"id": 8, "client": "Bo", "to": {"city": "Rome"}}
    ok 2

Start `nc` again in the third, and return in a newer version. The event that waited arrives in that
version, and `ack` tells the broker that it can be dropped:

    > resume orders billing {id: int64, buyer was client: text, paid: bool = false}
    ok 1
    event 1 {"id":8,"buyer":"Bo","paid":false}
    > ack 1

## Settings
`--backlog BYTES` chooses how much may wait for each subscriber, plain or named, before it's cut off.
It's a whole number from 4096 to 268435456 (256 MiB), and is 16777216 (16 MiB) by default. It sets no
memory aside. An empty backlog takes any one event, even one that's over that size.

The broker needs at least 48 MiB of memory, and with less it answers every newcomer `full`. Its limit is
`STET_MEMORY`, or else the container's or the machine's. Waiting events may take up to 70% of that, less
32 MiB, or less again with over 500 clients.

## What to watch for
- **Waiting events can fill memory,** even those of one absent subscription. Every topic then gets
  `full` until they're read, acknowledged or forgotten.
- **A publisher that closes without reading its replies** may lose the events that weren't answered.
- **A return straight after closing may get `in-use`,** and should be tried again.
- **A shutdown drops what's still waiting,** without a word. After SIGTERM, connected subscribers
  get about 7 s to read.
- **A subscriber that has left or been cut off is reset** once output has waited 60 s with its connection
  taking none. A very slow reader can meet that limit, since a connection takes data in large steps: at
  ten small events a second, those can be over a minute apart. Time alone ends no other subscriber, even
  one that reads nothing.
- **Those 60 s include the time before it left or was cut off,** so a subscriber that has long been stuck
  is reset within seconds, unless it reads by then.
- **A misspelled field silently gets the reader's default,** if it has one. So does a field that was
  renamed without `was`.
- **Acknowledging a full 256 MiB backlog at once** can hold up every topic for half a second or more.
- **Hundreds of clients that stop in mid-line** while memory is full may be closed.

## Protocol
Each message is a line of UTF-8. A connection takes one role on one topic, and keeps it until it closes.

| Command | When | Reply |
|-|-|-|
| `subscribe TOPIC VERSION` | Before taking a role | `ok`, and then `event JSON` for each event |
| `resume TOPIC NAME VERSION` | Before taking a role | `ok new`, or `ok K` with K events waiting, and then `event N JSON` for each event |
| `ack N` | After `resume` | None |
| `forget TOPIC NAME` | Before taking a role | `ok K`, having dropped K events |
| `publish TOPIC VERSION` | Before taking a role | `ok` |
| `send JSON` | As a publisher | `ok N`, once it's queued for N subscribers, connected or absent, that haven't been cut off |
| `compare VERSION VERSION` | Before taking a role | `ok` if the second can read the first |

Any reply may instead be `refused CODE EXPLANATION`. The codes are `incompatible`, which comes after a
`field` line for each fault, `bad-command`, `bad-topic`, `bad-name`, `bad-version`, `bad-event`,
`bad-ack`, `in-use`, `unknown`, `too-long`, `too-many-versions`, `too-slow` and `full`. A refusal
closes the connection, apart from an `incompatible` for `compare`, a `bad-event` or `full` for `send`,
an `in-use` or `unknown` for `forget`, and a `too-slow` for a subscription that has events waiting.

A version is `{FIELD, …}`, and a field is `NAME [was FORMER_NAME]… : TYPE [= JSON_DEFAULT]`. A type is
`bool`, `text`, `int8` to `int64`, `uint8` to `uint64`, `float32`, `float64` or a nested `{…}`. There are
no lists, nulls or enums.

- **Renames.** A subscriber's field comes from the publisher's field of the same name, or else from
  the only one with which it shares a current or former name. Either side may have the `was`.
- **No field fills two.** If two or more fields of a subscriber's record would come from the same
  publisher's field, the pair is incompatible and each of them is at fault, even one that has a default
  or the same current name. So `{total: int64, net: int64}` can't read `{net was total: int64}`.
- **Defaults.** If the publisher has no such field, the subscriber needs a default. Fields that the
  subscriber doesn't declare are left out.
- **Numbers.** A type widens to any that holds all of its values exactly. So `int32` widens to
  `int64` and `float64`, but not to `uint64` or `float32`.

The limits are 1 MiB for a client's line, 32 versions on each side of a topic, and the chosen backlog
for a subscriber. A version has up to 64 KiB, 1,000 names and 16 levels. An `event` line has at most
1,179,648 bytes (1 MiB + 128 KiB), which is a client's longest line plus the names and defaults of two
versions. NOTES.md has the smaller rules.

A plain subscriber's backlog is the lines that are waiting for it, and each counts 64 bytes extra. If
one more would overflow that, the subscriber gets those that were waiting and then `too-slow`.

## Named subscriptions
A plain subscriber only gets events while it's connected. `resume` creates a subscription that lasts
until it's forgotten, or returns to one. Its name belongs to its topic and is spelled like a topic's,
and one connection may have it at a time.

- **Events** are numbered from 1, and wait until `ack N` covers them. Each return first delivers those
  that are waiting, with the same numbers. An `ack` above any number yet delivered is a `bad-ack`.
- **While it's absent,** its version still keeps publishers out, and counts among the subscribers' 32.
  A publisher's version counts among the publishers' 32 while any event sent in it is waiting.
- **It may return in another version** that can read every connected publisher, and the version that
  each waiting event was sent in. Those events then arrive as if it had always had that version.
  If it can't read one, the refusal names the oldest such.
- **Its backlog** is its waiting events. Each counts as its plain `event` line did when it was
  published, plus 64 bytes, plus the bytes after `send `. An event that would overflow it cuts the
  subscription off. An `ack` that arrived before the event was sent counts first.
- **If it's cut off,** `too-slow` comes straight after the last event that was kept, once on each
  connection. That stays open for acks, and closes when none of its events is left waiting.
- `ack`, leaving, `forget` and a return in the same version all work while memory is short.

## What's proved and what's only tested
`stet prove` checks these for every input. The proofs rely on Stet's own libraries, such as its JSON parser.

- **Reading.** An event is valid exactly when it's well-formed JSON that matches its publisher's version.
  Each field gets the value that was written for it, or else the publisher's default.
- **Converting.** A converted event fits the subscriber's version. Each value in it is the publisher's for
  that field, unchanged, or the subscriber's default for a field that the publisher lacks. No value fills
  two fields. Publishing converts an event at most once for each version that subscribers read.
- **Joining.** Every subscriber on a topic, connected or absent, can read every publisher on it. A
  `publish` or `subscribe` is called incompatible exactly when it would break that. A client that's
  refused sends nothing, and changes nothing for the others.
- **Publishing.** An event is refused only if it's invalid or memory is short, and then it reaches nobody.
  Otherwise it's queued once for each of the topic's subscribers that isn't cut off, and for nobody else.
- **Backlogs.** A subscriber is cut off exactly when it has events waiting and one more would overflow its
  backlog. Nothing is kept for it after that. While a plain subscriber's connection lasts, its lines are
  written once and in order, and it's told of a cut only after the last.
- **Named subscriptions.** Leaving, returning and changing version drop no event and change no number.
  After a return, the unacknowledged events are picked for sending once, in order and in the present
  version, and then any notice of a cut. An absent subscription is never refused the version it left with.

The rest is only tested, mostly on a simulated network (src/scenes/) or on the built program (test/):

- Commands and versions are parsed correctly, and a refusal has the right code and names the right fields.
- The ranges of the number types are right, a float is taken only if its type has room for it, and other
  programs can read the JSON that's written.
- Subscribers are woken for new events, and a named subscriber's events and notice really reach its socket
  with the right numbers, even after a stuck write.
- Every `send` is answered until a shutdown begins, and an `ack` is read before a later event can cut its
  subscription off.
- A connection stays open while it's slow or memory is short, and its client is removed or becomes absent
  when it ends. When memory counts as short rests on measurements.
- The options, limits, timeouts and shutdown work as this page says. A burst doesn't cut off a subscriber
  that keeps up, and a join or a replay doesn't hold the others up for long.

`stet test --scripts` runs the tests. It leaves out the scripts in slow/, which take minutes. After
`stet build`, run one of those as `PROGRAM=tmp/main PORT=7400 slow/patience.py`.
