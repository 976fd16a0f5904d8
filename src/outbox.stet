// The lines that are waiting for one subscriber. A publisher never waits for a slow subscriber, so
// one that falls too far behind is cut off. It gets all that came before then, and nothing after.
import shared_state { Queue, Visitor }

const max_backlog = 16 << 20
const max_batch = 64 << 10
const overhead_per_line = 64  // roughly what the queue spends on each

// Subscribers with the same version share each line.
pub type Outbox { lines: Queue<Frozen<Text>> = Queue(), backlog: Int = 0, is_cut_off: Bool = false }
  claim @backlog <= max_backlog

pub type Batch = lines(List<Frozen<Text>>) | cut_off

pub fn Outbox.new() -> Outbox { Outbox {} }

pub fn Outbox.visit_tables(edit self, edit visitor: Visitor) { @lines.visit(edit visitor) }

fn weight(line: Str) -> Int { line.size + overhead_per_line }

// Returns whether the line was queued.
pub fn Outbox.add(edit self, line: Frozen<Text>) -> Bool {
  // There's no gap: once a line has been dropped, so is every later one.
  claim result == not @is_cut_off
  claim if old @is_cut_off { @is_cut_off }
  claim if not result { identical(@lines, old @lines) }

  if @backlog + weight(line.value) > max_backlog { @is_cut_off = true }
  if @is_cut_off { return false }
  @lines.push_back(line)
  @backlog += weight(line.value)
  true
}

pub fn Outbox.has_output(self) -> Bool { @is_cut_off or not @lines.is_empty() }

// Takes the oldest line, and as many more as fit in one write.
pub fn Outbox.take_batch(edit self) -> Batch {
  claim @is_cut_off == old @is_cut_off

  if @is_cut_off and @lines.is_empty() { return :cut_off }
  var batch = List<Frozen<Text>>(), size = 0
  while @lines.first() is some(line) {
    size += line.value.size
    if size > max_batch and not batch.is_empty() { break }
    @backlog -= weight(line.value)
    batch.push(line)
    @lines.pop_front()
  }

  :lines(batch)
}
