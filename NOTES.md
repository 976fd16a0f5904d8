# Notes

## Open questions
- Do the 60 s of a subscriber that has left or been cut off include the time before that? They do here,
  as the ticket reads. So one that has already taken nothing for a minute is reset 2 to 4 s after it
  leaves or is cut off, unless it reads by then. Counting from that moment would be kinder to it.

## Rules that must always hold
1. Every event that I'm handed fits the version that I declared.
2. A number reaches me as it was sent. It's never narrowed, rounded or wrapped.
3. No value is invented. Each one that I get is the publisher's value for that field, or my own
   default for a field that the publisher doesn't have.
4. A publisher that would break me while I'm connected is refused before it sends anything, and is
   told which fields are at fault. A pair that can work is never called incompatible. One whose
   declarations can't say which field was meant can't work.
5. An event is converted once for each reader version, however many of us share that version, named or
   plain. It's converted again only for a subscription that has changed version since it was published.
6. While I'm connected, I get each of my topic's events once and in order, with no gaps.
7. No value that a publisher sent reaches me in more than one field.
8. A valid event is published unless memory is short or a shutdown has begun, whatever versions the
   subscribers declared. Only the event and its publisher's version decide whether it's a `bad-event`.
9. No single event can overflow an empty backlog. It takes the next event, even one that's over its size.
10. Until I leave or the broker stops, I keep my connection and my events while my backlog, less what
    I've acknowledged, is within the size that was chosen.
11. Whatever the size, if I'm cut off I first get every event that was kept for me, in order, and then
    I'm told, whatever I've acknowledged.
12. When memory is short I may get `full`, but I'm not reset and lose no accepted event. I can still
    leave and acknowledge. Once it's free, everything works again.

For a named subscription:

13. However often I disconnect or upgrade, I get every event that I haven't acknowledged, in order, and
    none that I have. If the broker stops keeping them, I'm told.
14. An event that waited reaches me just as it would have if I'd been connected in my present version.
15. Until I'm forgotten, the version that I left with is never refused as incompatible.
16. My `ack` counts before any event that's sent after it has arrived.

## Other rules
- There are no accounts or quotas. The broker is for a network whose clients are trusted, since any of
  them may use any topic, keep its newcomers out, resume or forget any absent subscription, or fill
  the memory that all topics share.
- Nothing outlasts the broker. A plain subscriber gets no replay, and holds nobody back once it has left.
- A publisher never waits for a slow subscriber, so one that reads steadily is still cut off if events
  come faster for long enough. But after each 64 KiB of events, publishers let the broker write. They
  do so sooner if the longest event could overflow a backlog, and so with one of 1.1 MiB or less they
  do before every event, which slows a burst.
- A named subscriber's events count until they're acknowledged, so a burst that's larger than its backlog
  can cut it off before its first `ack` arrives.
- An event that's over the backlog's size counts in full, so any other that comes while it waits cuts
  the subscriber off.
- When two clients clash, the newcomer is refused, whichever its role.
- A field is a boolean, a text, a number or a record. There are no lists, nulls or enums.
- Rule 6 has two ends. A plain subscriber that overflows its backlog gets what was queued, then
  `too-slow`, and is closed. One that has left or been cut off is reset if it stops reading.
- A plain subscriber that never reads keeps incompatible publishers out until it leaves or is cut off,
  and a named one stays `in-use`.
- `ok N` means queued, and not received. An event with no subscribers gets `ok 0` and is dropped.
- All of a topic's subscribers see its events in the same order.
- A refusal names one version that's in the way, the one that has been on the topic longest, and
  every field at fault for that pair.
- Two declarations are one version if they have the same fields in the same order, with the same
  former names, types and defaults. A delivered event has every field, in that order.
- An event may leave out a field that its publisher gave a default, and then has that default. An
  undeclared or repeated field, a null or half a surrogate pair makes it a `bad-event`.
- An integer field takes only plain integers, so `1.0` and `1e2` are refused.
- A float is delivered with the digits that it was sent with. It's refused unless the nearest float of
  its type is off by less than 1 in its last nonzero digit, so a `float32` takes 0.1 but not 16777217.
- A default doesn't stand in for a field of the wrong type. A nested record that the publisher lacks
  needs a default of its own, which may be `= {}` if all of its fields have one.
- Fields that are matched to the same publisher's field each get one `field` line, which says nothing
  of their types or the fields inside them. A field that `could be` either of two is matched to
  neither, so it puts no other at fault.
- A name, current or former, appears once in its record. It's 1 to 64 letters, digits, `_` or `-`.
  A topic's name is 1 to 128 of those or `.`, and case matters in both.
- A connection with no role is closed after 60 s of silence, and so is any that stops that long in
  the middle of a line. Otherwise a publisher or a subscriber may be silent forever.
- A plain subscriber that sends a line, or closes its sending side, has left. If a write to it is
  stuck, it still counts until that write ends or times out, which it also does after part of a line.
- A named subscriber that closes its sending side is absent, even if a write is stuck. It gets the rest
  of that write, and `too-slow` if that's next, but not the rest of a long replay.
- An event counts as delivered once the broker begins the write that it's in, on any connection. An
  `ack` counts as soon as it arrives, even while a write is stuck, and a replay skips what it covers.
  But one that's sent along with `resume` only counts once that has been answered, and an event may get
  `full` before an `ack` has freed its memory.
- An event that could cut off a connected subscription waits until the broker has read that one's acks.
  If its client never stops sending, that ends after 32 to 64 MiB of them, which takes a second or two.
- `ack` is followed by one space and digits, which may begin with zeros. A line with no end is ignored.
- A `resume` gets the first of these that applies: `bad-topic`, `bad-name`, `bad-version`, `in-use`,
  `full`, `incompatible` and `too-many-versions`.
- Events from before a change of version are converted each time they're delivered. Their new lines
  aren't kept, since they could come to far more than the backlog.
- A subscription that has been cut off still keeps publishers out, and may still change its version.
- A publisher has to read its replies. Once they fill its socket, no more of its events are read, and
  60 s later it's reset.
- While memory is nearly full, new clients, changes of version and events get `full`. So does an event
  whose lines, one for each reader version, don't all fit in what's left. In a small broker, a large
  event may never fit. Room is kept for each client and waiting event, so a topic with very many of
  them gets `full` sooner.
- Only as many publishers read lines of over 16 KB at once as memory has room for, and at least four.
  If none of those finishes for a second, another's line is skipped and gets `full`, whatever is in it.
- If hundreds of clients stop in the middle of a line while memory is full, some may get `full` and be
  closed.
- At SIGTERM, connected subscribers have about 7 s to read the events that were already accepted. No
  more are taken: a publisher's next `send` gets no reply, and its connection is closed.
