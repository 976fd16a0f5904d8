# Mixed version event broker

A TCP broker for teams that upgrade on different days. Each client declares its version of a topic's
record when it connects. A subscriber gets every event converted to its own version, and a client
that would break one that's already connected is refused and told which fields are at fault.
Nothing is saved, and there are no accounts, so listen only where you trust the clients.

    stet build
    tmp/main --listen 127.0.0.1:7400

## Try it
Run `nc 127.0.0.1 7400` in three terminals, and type the lines marked `>`. First, a subscriber:

    > subscribe orders {id: int64, buyer was client: text, to: {city: text, floor: int8 = 0}}
    ok

Then a publisher of an older version:

    > publish orders {id: int32, client: text, to: {city: text}}
    ok
    > send {"id": 7, "client": "Ann", "to": {"city": "Oslo"}}
    ok 1

The subscriber gets:

    event {"id":7,"buyer":"Ann","to":{"city":"Oslo","floor":0}}

This publisher would break it:

    > publish orders {id: uint64, buyer: text, to: {floor: int8}}
    field id: the publisher's uint64 would be narrowed to int64
    field to.city: the subscriber requires it, and the publisher doesn't have it
    refused incompatible a connected subscriber reads {id: int64, buyer was client: text, to: {city: text, floor: int8 = 0}}

## Protocol
Each message is a line of UTF-8. A connection takes one role on one topic, and keeps it until it closes.

| Command | When | Reply |
|-|-|-|
| `subscribe TOPIC VERSION` | Before taking a role | `ok`, and then `event JSON` for each event |
| `publish TOPIC VERSION` | Before taking a role | `ok` |
| `send JSON` | As a publisher | `ok N`, once it's queued for N subscribers |
| `compare VERSION VERSION` | Before taking a role | `ok` if the second can read the first |

Any reply may instead be `refused CODE EXPLANATION`. The codes are `incompatible`, which comes after a
`field` line for each fault, `bad-command`, `bad-topic`, `bad-version`, `bad-event`, `too-long`,
`too-many-versions`, `too-slow` and `full`. A refusal closes the connection, apart from an
`incompatible` for `compare`, and a `bad-event` or `full` for `send`.

A version is `{FIELD, …}`, and a field is `NAME [was FORMER_NAME]… : TYPE [= JSON_DEFAULT]`. A type is
`bool`, `text`, `int8` to `int64`, `uint8` to `uint64`, `float32`, `float64` or a nested `{…}`.

- **Renames.** A subscriber's field comes from the publisher's field of the same name, or else from
  the only one with which it shares a current or former name. Either side may have the `was`.
- **Defaults.** If the publisher has no such field, the subscriber needs a default. Fields that the
  subscriber doesn't declare are left out.
- **Numbers.** A type widens to any that holds all of its values exactly. So `int32` widens to
  `int64` and `float64`, but not to `uint64` or `float32`.

The limits are 1 MiB for a line, 32 versions on each side of a topic, and 16 MiB of backlog for a
subscriber. A version has up to 64 KiB, 1,000 names and 16 levels. NOTES.md has the smaller rules.

## What's proved
These are about events once they've been read from JSON, and about one topic.
- Each converted event fits the version of the subscribers that it's for.
- Each value in it is the publisher's value for that field, unchanged, or else the subscriber's
  default for a field that the publisher doesn't have.
- One number type widens to another exactly when that holds all of its values.
- Every publisher on a topic can be read by every subscriber on it. A newcomer is called
  incompatible exactly when it would break that, and a refusal leaves the topic as it was.
- An event is converted once for each distinct reader version.
- Once a subscriber's outbox has dropped an event, it takes no later one.

## What's only tested
- Reading and writing versions and JSON.
- Each number type's range, and whether a float has room for a number's digits.
- That an explanation names the right fields, which is compared with a plain model.
- That a client's version stops counting when it leaves.
- The connections: that a refused client is closed before its events are read, and that events reach
  the right sockets once and in order, with clients racing, stalling or being shut down.
- The largest inputs, 500 subscribers and running short of memory, on the built program (test/load.py).
