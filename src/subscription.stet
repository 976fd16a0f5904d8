// A named subscription, which outlasts its connections. It numbers its events from 1, and keeps
// each until it's acknowledged.
import shared_state { Table, Visitor }
import ./outbox { Line, max_backlog, max_batch }
import ./version { Type }

// An event as its publisher sent it. All of a topic's subscriptions share it.
pub data Sent { source: Text }

// `line` is in the version that the subscription had when the event was published.
pub data Kept { sent: Frozen<Sent>, line: Line }

fn Kept.weight(self) -> Int { outbox.weight(@line.value) + @sent.source.size }

pub type Subscription {
  pub readonly name: Text,
  pub readonly version: Frozen<Type>,
  pub readonly is_connected: Bool = false,
  pub readonly is_cut_off: Bool = false,
  waiting: Table<Int, Kept> = Table(),  // by number
  backlog: Int = 0,

  // Each of these is the number of the last event that has got so far.
  pub readonly acknowledged: Int = 0,
  pub readonly position: Int = 0,   // delivered on this connection, or else acknowledged
  pub readonly delivered: Int = 0,  // on any connection
  pub readonly newest: Int = 0,
}

pub fn Subscription.new(name: Str, version: Frozen<Type>) -> Subscription {
  Subscription { name, version }
}

pub fn Subscription.visit_tables(edit self, edit visitor: Visitor) { @waiting.visit(edit visitor) }

pub fn Subscription.waiting_count(self) -> Int { @newest - @acknowledged }

// Each connection starts again from the oldest event that's waiting.
pub fn Subscription.connect(edit self) {
  @is_connected = true
  @position = @acknowledged
}

pub fn Subscription.disconnect(edit self) { @is_connected = false }

// Returns whether the event was kept.
pub fn Subscription.add(edit self, kept: Kept) -> Bool {
  if @backlog + kept.weight() > max_backlog { @is_cut_off = true }
  if @is_cut_off { return false }
  @backlog += kept.weight()
  @newest += 1
  @waiting.put(@newest, kept)
  true
}

pub data NotDelivered {}

// Drops every event up to this one.
pub fn Subscription.acknowledge(edit self, number: Int) fails NotDelivered {
  if number > @delivered { fail NotDelivered {} }
  while @acknowledged < number { @drop_oldest() }
}

fn Subscription.drop_oldest(edit self) {
  @acknowledged += 1
  @position = max(@position, @acknowledged)
  @backlog -= @waiting.at(@acknowledged).weight()
  @waiting.remove(@acknowledged)
}

// Whether it was cut off, and has acknowledged all that came before the cut.
pub fn Subscription.has_ended(self) -> Bool { @is_cut_off and @acknowledged == @newest }

pub fn Subscription.has_output(self) -> Bool { @position < @newest or @has_ended() }

// The lines of consecutive events, and the number of the first.
pub data Run { first: Int, lines: List<Line> }

// Takes the next events for this connection, until there are enough for one write.
pub fn Subscription.take_run(edit self) -> Run {
  first = @position + 1
  var lines = List<Line>(), work = 0
  while first + lines.size <= @newest and work < max_batch {
    line = @waiting.at(first + lines.size).line
    work += line.value.size
    lines.push(line)
  }

  @position += lines.size
  @delivered = max(@delivered, @position)
  Run { first, lines }
}
