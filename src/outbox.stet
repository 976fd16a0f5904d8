// The lines that are waiting for one subscriber. A publisher never waits for a slow subscriber, so
// one that falls too far behind is cut off. It gets all that came before then, and nothing after.
import shared_state { Queue, Visitor }
import ./pages { Pages }
import ./sizes { BacklogSize, max_batch_lines, max_write_size, overhead_per_line }

// Subscribers with the same version share each line.
pub type Line = Frozen<Text>

// A queue is faster than pages, but doubles as it grows. So it takes only the oldest lines, up to a
// batch of them, which a connection's share of memory covers. `waiting` is all of the lines as a
// list, oldest first, for claims to read.
pub type Outbox {
  pub readonly max_backlog: BacklogSize,
  queued: Queue<Line> = Queue(),
  paged: Pages<Line> = Pages(),  // numbered from `first_paged` up to `next_paged`
  first_paged: Int = 0,
  next_paged: Int = 0,
  backlog: Int = 0,
  pub readonly is_cut_off: Bool = false,
  pub readonly waiting: ProofOnly<List<Line>> = proof_only([]),
}
  claim 0 <= @first_paged <= @next_paged
  claim @waiting.size == @queued.size() + @next_paged - @first_paged
  claim every i: Int { agrees_at(@queued, @waiting[..@queued.size()], i) }
  claim every i in @first_paged..@next_paged {
    @paged.item(i) == some(@waiting[@queued.size() + i - @first_paged])
  }
  claim @backlog == total_weight(@waiting)
  claim @backlog <= @max_backlog or @waiting.size == 1
  claim every method { @max_backlog == old @max_backlog }

spec fn agrees_at(queue: Queue<Line>, list: [Line], i: Int) -> Bool {
  opaque
  not (Int.min_value() <= i <= Int.max_value()) or queue.get(i) == list.get(i)
}

// The claims spell out the overhead, so that a slip in a constant can't change both.
spec fn total_weight(lines: [Line]) -> Int { lines.sum(line => line.value.size + 64) }

// What a subscriber of either kind is handed next. A cut comes after the last of its events.
pub type Batch<T> = events(T) | cut_off

pub fn Outbox.new(max_backlog: BacklogSize) -> Outbox {
  claim result.max_backlog == max_backlog and result.waiting == [] and not result.is_cut_off

  Outbox { max_backlog }
}

pub fn Outbox.visit_tables(edit self, edit visitor: Visitor) {
  claim @waiting == old @waiting and @is_cut_off == old @is_cut_off

  @queued.visit(edit visitor)
  @paged.visit(edit visitor)
}

pub fn Outbox.waiting_count(self) -> Int { @queued.size() + @next_paged - @first_paged }

pub fn weight(line: Str) -> Int { line.size + overhead_per_line }

// Whether `after` is what `before` should be once it has been offered this line. It's dropped only
// if it would overflow the backlog, or an earlier one did, so there's never a gap.
pub spec fn is_after_offer(after: Outbox, before: Outbox, line: Line) -> Bool {
  overflows = before.waiting != [] and total_weight(before.waiting + [line]) > before.max_backlog
  if before.is_cut_off or overflows {
    after.is_cut_off and after.waiting == before.waiting
  } else {
    not after.is_cut_off and after.waiting == before.waiting + [line]
  }
}

// Returns whether the line was queued.
pub fn Outbox.add(edit self, line: Line) -> Bool {
  claim is_after_offer(self, old self, line)

  // There's no gap: once a line has been dropped, so is every later one.
  claim result == not @is_cut_off
  claim if old @is_cut_off { @is_cut_off }
  claim if not result {
    identical(@queued, old @queued) and identical(@paged, old @paged)
  }

  // No single line can overflow an empty backlog, however small its size.
  claim if not old @is_cut_off and old @waiting == [] { result }

  if @waiting_count() > 0 and @backlog + weight(line.value) > @max_backlog { @is_cut_off = true }
  if @is_cut_off { return false }
  if @first_paged == @next_paged and @queued.size() < max_batch_lines {
    prove agrees_at(@queued, @waiting[..@queued.size()], @waiting.size)
    @queued.push_back(line)
  } else {
    @paged.put(@next_paged, line)
    @next_paged += 1
  }

  @backlog += weight(line.value)
  @waiting = proof_only(@waiting + [line])
  true
}

pub fn Outbox.has_output(self) -> Bool {
  claim result == (@is_cut_off or @waiting != [])

  @is_cut_off or @waiting_count() > 0
}

// Whether taking `batch` may turn `before` into `after`. Lines are handed out once and in order, at
// least one if any is waiting, and a cut is only reported after the last of them.
pub spec fn is_after_take(after: Outbox, before: Outbox, batch: Batch<List<Line>>) -> Bool {
  after.is_cut_off == before.is_cut_off and match batch {
    :events(lines) => lines + after.waiting == before.waiting
      and lines.is_empty() == (before.waiting == [] and not before.is_cut_off)
    :cut_off => before.is_cut_off and before.waiting == [] and after.waiting == []
  }
}

// Takes the oldest line, and as many more as fit in one write.
pub fn Outbox.take_batch(edit self) -> Batch<List<Line>> {
  claim is_after_take(self, old self, result)

  if @is_cut_off and @waiting_count() == 0 { return :cut_off }
  var batch = List<Line>(), size = 0
  while batch.size < max_batch_lines and @first() is some(line) {
    size += line.value.size
    if size > max_write_size and not batch.is_empty() { break }
    @drop_first(line)
    batch.push(line)
  }

  :events(batch)
}

fn Outbox.first(self) -> Line? {
  claim result == @waiting.first()

  @queued.first() else if @first_paged < @next_paged { @paged.get(@first_paged) } else { none }
}

fn Outbox.drop_first(edit self, line: Line) {
  proved require @waiting.first() == some(line)
  claim @waiting == (old @waiting)[1..] and @is_cut_off == old @is_cut_off

  @backlog -= weight(line.value)
  if @queued.pop_front() is none {
    @paged.remove(@first_paged)
    @first_paged += 1
  }

  @waiting = proof_only(@waiting[1..])

  // The queue's positions wrap around.
  spec before = (old @waiting)[..(old @queued).size()]
  prove every i: Int { agrees_at(@queued, @waiting[..@queued.size()], i) } by {
    if i < Int.max_value() {
      prove agrees_at(old @queued, before, i + 1)
    } else {
      prove agrees_at(old @queued, before, Int.min_value())
    }
  }
}
