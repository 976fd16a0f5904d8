// A write to a named subscriber, made a piece at a time so that its acks can be read in between.
import net
import ./outbox { max_batch }
import ./subscription { Run }

data Piece { text: Frozen<Text>, start: Int = 0 }

// `moved_at` is when the client last took any of it.
pub type Transfer { pieces: List<Piece> = [], moved_at: MonotonicTime }

pub fn Transfer.new() -> Transfer { Transfer { moved_at: Clock.monotonic() } }
pub fn Transfer.is_done(self) -> Bool { @pieces.is_empty() }

pub fn Transfer.add(edit self, take text: Text) {
  if text.is_empty() { return }
  if @is_done() { @moved_at = Clock.monotonic() }
  @pieces.push(Piece { text: Frozen.of(text) })
}

// Puts each event's number into the line that plain subscribers get. A large line isn't copied,
// since many stuck clients may be sharing it.
pub fn Transfer.add_events(edit self, run: Run) {
  start = "event ".size
  var joined = ""
  for i, line in run.lines {
    joined.add("event {run.first + i} ")
    if line.value.size < max_batch {
      joined.add(line.value[start..])
    } else {
      @add(replace(edit joined, ""))
      @pieces.push(Piece { text: line, start })
    }
  }

  @add(joined)
}

// Writes what fits without waiting. Returns false if the client has gone, or has taken nothing for
// as long as `timeout`.
pub fn Transfer.write_some(edit self, socket: net.ConnId, timeout: Duration) -> Bool {
  while not @is_done() {
    :sent(count) = Net.write_some(socket, @next_bytes()) else return false
    if count == 0 { return Clock.monotonic() - @moved_at < timeout }
    @advance(count)
  }

  true
}

pub fn Transfer.next_bytes(self) -> [u8] { @pieces[0].text.value.bytes[@pieces[0].start..] }

pub fn Transfer.advance(edit self, count: Int) {
  @moved_at = Clock.monotonic()
  @pieces[0].start += count
  if @next_bytes().is_empty() { _ = @pieces.remove(0) }
}
