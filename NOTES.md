# Notes

## Rules that must always hold
1. Every event that I'm handed fits the version that I declared. One that waited reaches me just as it
   would have if I'd been connected in my present version.
2. No value is invented or changed. Each one that I get is the publisher's value for that field, or my own
   default for a field that the publisher doesn't have. A number is never narrowed, rounded or wrapped,
   and no value that a publisher sent reaches me in more than one field.
3. A publisher that would break me is refused before it sends anything, and is told which fields are at
   fault. That lasts while I'm connected, even if I've been cut off. If I'm named it lasts until I'm
   forgotten, so the version that I left with is never refused as incompatible.
4. A pair that can work is never called incompatible. One whose declarations can't say which field was
   meant can't work.
5. An event is converted once for each reader version, however many of us share that version, named or
   plain. The exception is a subscription that has changed version since it was published. That one's
   line is made each time it's delivered, since keeping such lines could take far more than its backlog.
6. A valid event is published unless memory is short or a shutdown has begun, whatever versions the
   subscribers declared. Only the event and its publisher's version decide whether it's a `bad-event`.
7. However slowly I read, I keep my connection, and get each of my topic's events on it once and in order,
   with no gaps. If I'm named, then however often I disconnect or upgrade, I get every event that I
   haven't acknowledged, and none that I have. There are three exceptions:
   - I'm cut off by an event that would take my backlog, less what I've acknowledged, past the size that
     was chosen. I first get every event that was kept for me, and then I'm told, whatever I've
     acknowledged. No single event can overflow an empty backlog, even one that's over its size.
   - My connection is closed if a line of mine is refused, and may time out once I've left, been cut off or
     stopped in the middle of a line. If I'm a plain subscriber, I then lose what was queued.
   - If the broker stops, I lose what I haven't read by then.
8. My `ack` counts before any event that's sent after it has arrived, even while a write to me is stuck.
   But one that's sent along with `resume` only counts once that has been answered, and an event may get
   `full` before an `ack` has freed its memory.
9. When memory is short I may get `full`, but I'm not reset and lose no accepted event. I can still
   leave and acknowledge, and once memory is free, everything works again. The exception is that if
   hundreds of us stop in the middle of a line while it's full, some may get `full` and be closed.

## Other rules
**Joining and leaving**
- There are no quotas. Any client may use any topic, keep its newcomers out, resume or forget any absent
  subscription, or fill the memory that all topics share.
- A refusal names one version that's in the way, the one that has been on the topic longest, and
  every field at fault for that pair.
- A `resume` gets the first of these that applies: `bad-topic`, `bad-name`, `bad-version`, `in-use`,
  `full`, `incompatible` and `too-many-versions`.
- A connection with no role is closed after 60 s of silence, and so is any that stops that long in
  the middle of a line. Otherwise a publisher or a subscriber may be silent forever.
- A line may end in LF or CR LF, and one with no end is ignored. The broker's lines end in LF.
- A plain subscriber that sends a line, or closes its sending side, has left. It keeps incompatible
  publishers out until its connection ends. So if a write to it is stuck, it goes on doing that after it
  has left or been cut off, until it reads or is reset.
- A named subscriber stays `in-use` even if it never reads. One that closes its sending side is absent,
  even if a write is stuck. It gets the rest of that write, and `too-slow` if that's next, but not the
  rest of a long replay.
- A subscription that has been cut off may still change its version.
- After SIGTERM, a publisher's next `send` gets no reply, and its connection is closed.

**Versions and values**
- Two declarations are one version if they have the same fields in the same order, with the same
  former names, types and defaults. A delivered event has every field, in that order.
- A name, current or former, appears once in its record. It's 1 to 64 letters, digits, `_` or `-`.
  A topic's name is 1 to 128 of those or `.`, and case matters in both.
- A default doesn't stand in for a field of the wrong type. A nested record that the publisher lacks
  needs a default of its own, which may be `= {}` if all of its fields have one.
- Fields that are matched to the same publisher's field each get one `field` line, which says nothing
  of their types or the fields inside them. A field that `could be` either of two is matched to
  neither, so it puts no other at fault.
- An event may leave out a field that its publisher gave a default, and then has that default. An
  undeclared or repeated field, a null or half a surrogate pair makes it a `bad-event`.
- An integer field takes only plain integers, so `1.0` and `1e2` are refused.
- A float is delivered with the digits that it was sent with. It's refused unless the nearest float of
  its type is off by less than 1 in its last nonzero digit, so a `float32` takes 0.1 but not 16777217.

**Delivery and backlogs**
- All of a topic's subscribers see its events in the same order. An event with no subscribers gets
  `ok 0` and is dropped.
- A publisher has to read its replies. Once they fill its socket, no more of its events are read, and
  60 s later it's reset.
- A publisher never waits for a slow subscriber, so one that reads steadily is still cut off if events
  come faster for long enough. But after each 64 KiB of events, publishers let the broker write. They
  do so sooner if the longest event could overflow a backlog, and so with one of 1.1 MiB or less they
  do before every event, which slows a burst.
- An event that's over the backlog's size counts in full, so any other that comes while it waits cuts
  the subscriber off.
- A named subscriber's events count until they're acknowledged, so a burst that's larger than its backlog
  can cut it off before its first `ack` arrives.
- An event counts as delivered once the broker begins the write that it's in, on any connection.
- `ack` is followed by one space and digits, which may begin with zeros. A replay skips what it covers.
- An event that could cut off a connected subscription waits until the broker has read that one's acks.
  If its client never stops sending, that ends after 32 to 64 MiB of them, which takes a second or two.

**Memory**
- While memory is nearly full, new clients, changes of version and events get `full`. So does an event
  whose lines, one for each reader version, don't all fit in what's left. In a small broker, a large
  event may never fit. Room is kept for each client and waiting event, so a topic with very many of
  them gets `full` sooner.
- Only as many publishers read lines of over 16 KB at once as memory has room for, and at least four.
  If none of those finishes for a second, another's line is skipped and gets `full`, whatever is in it.
