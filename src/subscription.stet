// A named subscription, which outlasts its connections. It numbers its events from 1, and keeps
// each until it's acknowledged.
import shared_state { Visitor }
import ./compatibility { can_read }
import ./conversion { Conversion }
import ./event
import ./mismatch { Mismatch }
import ./outbox { Batch, Line }
import ./pages { Pages }
import ./sizes { BacklogSize, max_run_lines, max_work_per_run, max_write_size, work_per_conversion }
import ./topic { ClientId, Origin, carries, line_for }
import ./version { Type }

// An event as its publisher sent it. All of a topic's subscriptions share it.
pub data Sent { origin: Origin, source: Text }

// Whether this is the line that a connected subscriber of that version would get for the event.
pub spec fn shows(line: Line, sent: Sent, reader: Frozen<Type>) -> Bool {
  event.read(sent.source, sent.origin.version.value) returns value
    and carries(line, value, sent.origin.version.value, reader.value)
}

// `line` is in the version that the subscription had when the event was published.
pub data Kept { sent: Frozen<Sent>, line: Line }

fn Kept.weight(self) -> Int { outbox.weight(@line.value) + @sent.source.size }

// The claims spell out the overhead, so that a slip in a constant can't change both.
spec fn total_weight(events: [Kept]) -> Int {
  events.sum(kept => kept.line.value.size + 64 + kept.sent.source.size)
}

// A version that waiting events were sent in, and the number of the last of them.
pub data Hold { origin: Origin, until: Int }

// `history` has every event that it ever kept, oldest first, for claims to read.
pub type Subscription {
  pub readonly name: Text,
  pub readonly version: Frozen<Type>,
  pub readonly max_backlog: BacklogSize,
  pub readonly is_cut_off: Bool = false,
  pub readonly is_told: Bool = false,  // of the cut, on this connection
  waiting: Pages<Kept> = Pages(),      // by number
  pub readonly history: ProofOnly<List<Kept>> = proof_only([]),
  backlog: Int = 0,
  pub readonly holds: List<Hold> = [],

  // Each of these is the number of the last event that has got so far.
  pub readonly acknowledged: Int = 0,
  pub readonly position: Int = 0,   // delivered on this connection, or else acknowledged
  pub readonly delivered: Int = 0,  // on any connection
  pub readonly newest: Int = 0,

  // Events up to this number were published before the last change of version. They're converted as
  // they're taken, and those lines aren't kept, since they could be far larger than the backlog.
  last_outdated: Int = 0,
  conversions: Frozen<Map<ClientId, Conversion>> = Frozen.of(Map()),  // by their origins' tags
}
  claim 0 <= @acknowledged <= @position <= @delivered <= @newest
  claim if @is_told { @is_cut_off and @position == @newest }
  claim @newest == @history.size and @last_outdated <= @newest
  claim @backlog == total_weight(@history[@acknowledged..])
  claim @backlog <= @max_backlog or @newest == @acknowledged + 1
  claim every method { @max_backlog == old @max_backlog }

  // Every event that hasn't been acknowledged is still here, and can be had in the present version.
  claim every i in @acknowledged..@newest { identical(@waiting.item(i + 1), some(@history[i])) }
  claim every i in @acknowledged..@newest {
    if i < @last_outdated {
      has_conversion(@conversions.value, @history[i].sent.origin, @version)
    } else {
      shows(@history[i].line, @history[i].sent.value, @version)
    }
  }

  // It holds the versions of its waiting events, and no others.
  claim every i in @acknowledged..@newest {
    any hold in @holds {
      hold.origin.tag == @history[i].sent.origin.tag and hold.until > i
    }
  }
  claim every hold in @holds {
    @acknowledged < hold.until <= @newest and hold.origin == @history[hold.until - 1].sent.origin
  }

spec fn has_conversion(
  conversions: Map<ClientId, Conversion>,
  origin: Origin,
  reader: Frozen<Type>,
) -> Bool {
  conversions.get(origin.tag) is some(planned)
    and planned.writer == origin.version
    and planned.reader == reader
}

pub spec fn Subscription.has_one_version_per_tag(self) -> Bool {
  every a in @history {
    every b in @history {
      if a.sent.origin.tag == b.sent.origin.tag { a.sent.origin.version == b.sent.origin.version }
    }
  }
}

// Whether the same events are waiting under the same numbers, and the same acks would be taken.
pub spec fn has_same_place(after: Subscription, before: Subscription) -> Bool {
  after.name == before.name
    and after.history == before.history
    and after.acknowledged == before.acknowledged
    and after.delivered == before.delivered
    and after.is_cut_off == before.is_cut_off
}

pub fn Subscription.new(
  name: Str,
  version: Frozen<Type>,
  max_backlog: BacklogSize,
) -> Subscription {
  claim result.name == name and result.version == version and result.max_backlog == max_backlog
  claim result.history == [] and not result.is_cut_off

  Subscription { name, version, max_backlog }
}

pub fn Subscription.visit_tables(edit self, edit visitor: Visitor) {
  claim identical(self, Subscription { ..old self, waiting: @waiting })

  @waiting.visit(edit visitor)
}

pub fn Subscription.waiting_count(self) -> Int { @newest - @acknowledged }

fn Subscription.kept_at(self, number: Int) -> Kept {
  @waiting.get(number) else panic("an event is kept until it's acknowledged")
}

// Each connection starts again from the oldest event that's waiting.
pub fn Subscription.rewind(edit self) {
  @position = @acknowledged
  @is_told = false
}

// The oldest waiting event that a version can't read.
pub data Unreadable { number: Int, sent_as: Frozen<Type>, mismatches: List<Mismatch> }

// Whether that version can read each waiting event up to this number.
pub spec fn Subscription.is_readable(self, version: Frozen<Type>, through: Int) -> Bool {
  every i in @acknowledged..min(through, @newest) {
    can_read(@history[i].sent.origin.version.value, version.value)
  }
}

pub spec fn Subscription.is_oldest_unreadable(
  self,
  version: Frozen<Type>,
  named: Unreadable,
) -> Bool {
  @acknowledged < named.number <= @newest
    and named.sent_as == @history[named.number - 1].sent.origin.version
    and not can_read(named.sent_as.value, version.value)
    and @is_readable(version, named.number - 1)
}

pub fn Subscription.conversions_to(self, version: Frozen<Type>) -> Map<ClientId, Conversion>
    fails Unreadable {
  proved require @has_one_version_per_tag()
  claim succeeds == @is_readable(version, @newest)
  claim if fails Unreadable(named) { @is_oldest_unreadable(version, named) }
  claim if succeeds {
    every i in @acknowledged..@newest { has_conversion(result, @history[i].sent.origin, version) }
  }

  var conversions = Map<ClientId, Conversion>()
  for number in @acknowledged + 1..@newest + 1 {
    invariant every i in @acknowledged..number - 1 {
      has_conversion(conversions, @history[i].sent.origin, version)
    }

    invariant every kept in @history {
      if conversions.has(kept.sent.origin.tag) {
        has_conversion(conversions, kept.sent.origin, version)
      }
    }

    origin = @kept_at(number).sent.origin
    if conversions.has(origin.tag) { continue }
    conversions[origin.tag] = conversion.between(origin.version, version) catch incompatible {
      fail Unreadable { number, sent_as: origin.version, mismatches: incompatible.mismatches }
    }
  }

  conversions
}

pub fn Subscription.change_version(edit self, version: Frozen<Type>) fails Unreadable {
  proved require @has_one_version_per_tag()
  claim succeeds == (old self).is_readable(version, @newest)
  claim if fails Unreadable(named) {
    identical(self, old self) and @is_oldest_unreadable(version, named)
  }

  claim if succeeds { @version == version and has_same_place(self, old self) }

  @conversions = Frozen.of(@conversions_to(version))
  @version = version
  @last_outdated = @newest
}

// Whether `after` is what `before` should be once it has been offered this event. It's dropped only
// if it would overflow the backlog, or an earlier one did, so there's never a gap.
pub spec fn is_after_offer(after: Subscription, before: Subscription, kept: Kept) -> Bool {
  waiting = before.history[before.acknowledged..]
  overflows = waiting != [] and total_weight(waiting + [kept]) > before.max_backlog
  after.name == before.name
    and after.version == before.version
    and after.is_told == before.is_told
    and after.acknowledged == before.acknowledged
    and after.position == before.position
    and after.delivered == before.delivered
    and if before.is_cut_off or overflows {
      after.is_cut_off and after.history == before.history
    } else {
      not after.is_cut_off and after.history == before.history + [kept]
    }
}

// Returns whether the event was kept.
pub fn Subscription.add(edit self, kept: Kept) -> Bool {
  proved require shows(kept.line, kept.sent.value, @version)
  claim is_after_offer(self, old self, kept)
  claim result == not @is_cut_off

  // No single event can overflow an empty backlog, however small its size.
  claim if not old @is_cut_off and old @acknowledged == old @newest { result }

  if @waiting_count() > 0 and @backlog + kept.weight() > @max_backlog { @is_cut_off = true }
  if @is_cut_off { return false }
  @backlog += kept.weight()
  @newest += 1
  @waiting.put(@newest, kept)
  @history = proof_only(@history + [kept])
  @holds.retain(hold => hold.origin.tag != kept.sent.origin.tag)
  @holds.push(Hold { origin: kept.sent.origin, until: @newest })
  true
}

// Whether an event of these sizes would cut it off, and an ack could still make room.
pub fn Subscription.may_need_acks(self, line_weight: Int, source_size: Size) -> Bool {
  not @is_cut_off
    and @acknowledged < @delivered
    and @backlog + line_weight + source_size > @max_backlog
}

pub data NotDelivered {}

pub spec fn is_after_ack(after: Subscription, before: Subscription, number: Int) -> Bool {
  after.acknowledged == max(before.acknowledged, number)
    and after.position == max(before.position, number)
    and after.delivered == before.delivered
    and after.history == before.history
    and after.name == before.name
    and after.version == before.version
    and after.is_told == before.is_told
    and after.is_cut_off == before.is_cut_off
}

// Drops every event up to this one.
pub fn Subscription.acknowledge(edit self, number: Int) fails NotDelivered {
  claim fails == (number > old @delivered)
  claim if fails { identical(self, old self) } else { is_after_ack(self, old self, number) }

  if number > @delivered { fail NotDelivered {} }
  while @acknowledged < number { @drop_oldest() }
}

fn Subscription.drop_oldest(edit self) {
  proved require @acknowledged < @delivered
  claim is_after_ack(self, old self, old @acknowledged + 1)

  @backlog -= @kept_at(@acknowledged + 1).weight()
  @acknowledged += 1
  @position = max(@position, @acknowledged)
  @waiting.remove(@acknowledged)
  @holds.retain(hold => hold.until > @acknowledged)
  if @acknowledged == @last_outdated { @conversions = Frozen.of(Map()) }
}

// Whether it was cut off, and has acknowledged all that came before the cut.
pub fn Subscription.has_ended(self) -> Bool { @is_cut_off and @acknowledged == @newest }

// Whether this connection has had every event that was kept, and has yet to hear of the cut.
pub fn Subscription.is_due_notice(self) -> Bool {
  @is_cut_off and @position == @newest and not @is_told
}

pub fn Subscription.has_output(self) -> Bool {
  // A connection isn't left to wait in silence while its events are dropped.
  claim if not result { @position == @newest and @is_told == @is_cut_off }

  @position < @newest or @is_due_notice()
}

// An event from before a change of version, with all that it takes to make its line.
pub type Outdated { sent: Frozen<Sent>, conversions: Frozen<Map<ClientId, Conversion>> }

pub fn Outdated.line(self) -> Line {
  claim every reader: Frozen<Type> {
    if has_conversion(@conversions.value, @sent.origin, reader) {
      shows(result, @sent.value, reader)
    }
  }

  planned = @conversions.value.get(@sent.origin.tag)
    else panic("a change of version plans for every waiting event")
  value = event.read(@sent.source, planned.writer.value) catch _ {
    panic("it was read when it was published")
  }

  line_for(planned, value)
}

pub data Converted { event: Outdated, line: Line }

// Consecutive events, numbered from `first`. Those from before a change of version are the oldest.
// `work` is roughly how many bytes had to be handled to convert them.
pub data Run { first: Int, converted: List<Converted>, current: List<Line>, work: Int }

pub fn Run.size(self) -> Int { @converted.size + @current.size }

spec fn Run.line(self, i: Int) -> Line {
  if i < @converted.size { @converted[i].line } else { @current[i - @converted.size] }
}

// Whether taking `batch` may turn `before` into `after`. A connection is handed events once and in
// order, at least one if any is due, each in the present version. Taking one doesn't drop it.
// A cut is reported once, straight after the last event, whatever has been acknowledged.
pub spec fn is_after_take(after: Subscription, before: Subscription, batch: Batch<Run>) -> Bool {
  is_due = before.is_cut_off and before.position == before.newest and not before.is_told
  :events(run) =
    batch else return is_due and identical(after, Subscription { ..before, is_told: true })
  count = run.converted.size + run.current.size
  not is_due
    and run.first == before.position + 1
    and (count == 0) == (before.position == before.newest)
    and identical(after, Subscription {
      ..before,
      position: before.position + count,
      delivered: max(before.delivered, before.position + count),
    })
    and every i in 0..count {
      shows(run.line(i), before.history[before.position + i].sent.value, before.version)
    }
}

// Takes the next events for this connection, until there are enough for one write, or it's time
// to let other clients be served.
pub fn Subscription.take_run(edit self) -> Batch<Run> {
  claim is_after_take(self, old self, result)

  // Nothing that was acknowledged comes again.
  claim if result is :events(run) { run.first > @acknowledged }

  if @is_due_notice() {
    @is_told = true
    return :cut_off
  }

  var run = Run { first: @position + 1, converted: [], current: [], work: 0 }, size = 0
  last = min(@newest, @position + max_run_lines)
  while run.first + run.size() <= last and size < max_write_size and run.work < max_work_per_run {
    // No event is converted after one that's current, so the run is in order.
    invariant run.current.is_empty() or @position + run.converted.size >= @last_outdated

    number = run.first + run.size()
    line = @line_at(number)
    size += line.value.size
    if number <= @last_outdated {
      run.work += @kept_at(number).sent.source.size + line.value.size + work_per_conversion
      run.converted.push(Converted { event: @outdated_at(number), line })
    } else {
      run.current.push(line)
    }
  }

  @position += run.size()
  @delivered = max(@delivered, @position)
  :events(run)
}

fn Subscription.line_at(self, number: Int) -> Line {
  proved require @acknowledged < number <= @newest
  claim shows(result, @history[number - 1].sent.value, @version)

  // Only a change of version converts an event again.
  claim if number > @last_outdated { Conversion.convert never called }

  if number > @last_outdated { @kept_at(number).line } else { @outdated_at(number).line() }
}

fn Subscription.outdated_at(self, number: Int) -> Outdated {
  Outdated { sent: @kept_at(number).sent, conversions: @conversions }
}
