// A named subscription, which outlasts its connections. It numbers its events from 1, and keeps
// each until it's acknowledged.
import shared_state { Visitor }
import ./conversion { Conversion }
import ./mismatch { Mismatch }
import ./outbox { Line, max_backlog, max_batch }
import ./pages { Pages }
import ./topic { ClientId, Origin, line_for }
import ./version { Type }
import ./event

// What converting an event again adds to a run's work, beyond its bytes. Even `{}` may have 1,000
// defaults to fill in.
const work_per_conversion = 1 << 10

// An event as its publisher sent it. All of a topic's subscriptions share it.
pub data Sent { origin: Origin, source: Text }

// `line` is in the version that the subscription had when the event was published.
pub data Kept { sent: Frozen<Sent>, line: Line }

fn Kept.weight(self) -> Int { outbox.weight(@line.value) + @sent.source.size }

// A version that waiting events were sent in, and the number of the last of them.
pub data Hold { origin: Origin, until: Int }

pub type Subscription {
  pub readonly name: Text,
  pub readonly version: Frozen<Type>,
  pub readonly is_connected: Bool = false,
  pub readonly is_cut_off: Bool = false,
  waiting: Pages<Kept> = Pages(),  // by number
  backlog: Int = 0,
  pub readonly holds: List<Hold> = [],

  // Each of these is the number of the last event that has got so far.
  pub readonly acknowledged: Int = 0,
  pub readonly position: Int = 0,   // delivered on this connection, or else acknowledged
  pub readonly delivered: Int = 0,  // on any connection
  pub readonly newest: Int = 0,

  // Events up to this number were published before the last change of version. They're converted as
  // they're taken, and those lines aren't kept, since they could be far larger than the backlog.
  last_outdated: Int = 0,
  conversions: Frozen<Map<ClientId, Conversion>> = Frozen.of(Map()),  // by their origins' tags
}

pub fn Subscription.new(name: Str, version: Frozen<Type>) -> Subscription {
  Subscription { name, version }
}

pub fn Subscription.visit_tables(edit self, edit visitor: Visitor) { @waiting.visit(edit visitor) }

pub fn Subscription.waiting_count(self) -> Int { @newest - @acknowledged }

fn Subscription.kept_at(self, number: Int) -> Kept {
  @waiting.get(number) else panic("an event is kept until it's acknowledged")
}

// Each connection starts again from the oldest event that's waiting.
pub fn Subscription.connect(edit self) {
  @is_connected = true
  @position = @acknowledged
}

pub fn Subscription.disconnect(edit self) { @is_connected = false }

// The oldest waiting event that a version can't read.
pub data Unreadable { number: Int, sent_as: Frozen<Type>, mismatches: List<Mismatch> }

pub fn Subscription.conversions_to(self, version: Frozen<Type>) -> Map<ClientId, Conversion>
    fails Unreadable {
  var conversions = Map<ClientId, Conversion>()
  for number in @acknowledged + 1..@newest + 1 {
    origin = @kept_at(number).sent.origin
    if conversions.has(origin.tag) { continue }
    conversions[origin.tag] = conversion.between(origin.version, version) catch incompatible {
      fail Unreadable { number, sent_as: origin.version, mismatches: incompatible.mismatches }
    }
  }

  conversions
}

pub fn Subscription.change_version(edit self, version: Frozen<Type>) fails Unreadable {
  @conversions = Frozen.of(@conversions_to(version))
  @version = version
  @last_outdated = @newest
}

// Returns whether the event was kept.
pub fn Subscription.add(edit self, kept: Kept) -> Bool {
  if @backlog + kept.weight() > max_backlog { @is_cut_off = true }
  if @is_cut_off { return false }
  @backlog += kept.weight()
  @newest += 1
  @waiting.put(@newest, kept)
  @holds.retain(hold => hold.origin.tag != kept.sent.origin.tag)
  @holds.push(Hold { origin: kept.sent.origin, until: @newest })
  true
}

pub data NotDelivered {}

// Drops every event up to this one.
pub fn Subscription.acknowledge(edit self, number: Int) fails NotDelivered {
  if number > @delivered { fail NotDelivered {} }
  while @acknowledged < number { @drop_oldest() }
}

fn Subscription.drop_oldest(edit self) {
  @acknowledged += 1
  @position = max(@position, @acknowledged)
  @backlog -= @kept_at(@acknowledged).weight()
  @waiting.remove(@acknowledged)
  @holds.retain(hold => hold.until > @acknowledged)
  if @acknowledged == @last_outdated { @conversions = Frozen.of(Map()) }
}

// Whether it was cut off, and has acknowledged all that came before the cut.
pub fn Subscription.has_ended(self) -> Bool { @is_cut_off and @acknowledged == @newest }

pub fn Subscription.has_output(self) -> Bool { @position < @newest or @has_ended() }

// The lines of consecutive events, and the number of the first.
pub data Run { first: Int, lines: List<Line> }

// Takes the next events for this connection, until there are enough for one write, or it's time
// to let other clients be served.
pub fn Subscription.take_run(edit self) -> Run {
  first = @position + 1
  var lines = List<Line>(), work = 0
  while first + lines.size <= @newest and work < max_batch {
    number = first + lines.size
    line = @line_at(number)
    work += line.value.size
    if number <= @last_outdated {
      work += @kept_at(number).sent.source.size + work_per_conversion
    }

    lines.push(line)
  }

  @position += lines.size
  @delivered = max(@delivered, @position)
  Run { first, lines }
}

fn Subscription.line_at(self, number: Int) -> Line {
  kept = @kept_at(number)
  if number > @last_outdated { return kept.line }
  planned = @conversions.value.get(kept.sent.origin.tag)
    else panic("a change of version plans for every waiting event")
  value = event.read(kept.sent.source, planned.writer.value) catch _ {
    panic("it was read when it was published")
  }

  line_for(planned, value)
}
