// A write to a subscriber, made a piece at a time so that its task can see to other things in
// between. It waits for as long as it takes, unless the subscriber has left or been cut off.
import net
import ./outbox { Line, max_batch }
import ./subscription { Run }

const timeout = 60s

// One that ends after a long pause may be just about to read, as a client that leaves does.
const last_chance = 2s

data Piece { text: Frozen<Text>, start: Int = 0 }

pub type Transfer {
  pieces: List<Piece> = [],
  moved_at: MonotonicTime,  // when the client last took any of it
  limited_at: MonotonicTime? = none,
}

pub fn Transfer.new() -> Transfer { Transfer { moved_at: Clock.monotonic() } }
pub fn Transfer.is_done(self) -> Bool { @pieces.is_empty() }

pub fn Transfer.add(edit self, take text: Text) {
  if text.is_empty() { return }
  if @is_done() { @moved_at = Clock.monotonic() }
  @pieces.push(Piece { text: Frozen.of(text) })
}

pub fn Transfer.add_lines(edit self, lines: [Line]) {
  if lines is [line] { return @pieces.push(Piece { text: line }) }  // It may be large.
  var joined = ""
  for line in lines { joined.add(line.value) }
  @add(joined)
}

// Puts each event's number into the line that plain subscribers get. A large line isn't copied,
// since many stuck clients may be sharing it.
pub fn Transfer.add_events(edit self, run: Run) {
  start = "event ".size
  var joined = ""
  for i, line in run.lines {
    joined.add("event {run.first + i} ")
    if line.value.size < max_batch {
      joined.add(line.value[start..])
    } else {
      @add(replace(edit joined, ""))
      @pieces.push(Piece { text: line, start })
    }
  }

  @add(joined)
}

// Call this once the subscriber has left or been cut off, to let its writes time out.
pub fn Transfer.limit(edit self) { @limited_at = @limited_at else Clock.monotonic() }

fn Transfer.has_timed_out(self) -> Bool {
  now = Clock.monotonic()
  @limited_at is some(at) and now - at >= last_chance and now - @moved_at >= timeout
}

// Writes what fits without waiting. Returns false if the client has gone or has timed out.
pub fn Transfer.write_some(edit self, socket: net.ConnId) -> Bool {
  while not @is_done() {
    :sent(count) = Net.write_some(socket, @next_bytes()) else return false
    if count == 0 { return not @has_timed_out() }
    @advance(count)
  }

  true
}

fn Transfer.next_bytes(self) -> [u8] { @pieces[0].text.value.bytes[@pieces[0].start..] }

fn Transfer.advance(edit self, count: Int) {
  @moved_at = Clock.monotonic()
  @pieces[0].start += count
  if @next_bytes().is_empty() { _ = @pieces.remove(0) }
}
