// A write to a subscriber, made a piece at a time so that its task can see to other things in
// between. It waits for as long as it takes, unless the subscriber has left or been cut off.
//
// Any number of these may get stuck when memory is already full. So one that's waiting holds only
// lines that others share, and joins them again when the socket has room.
import net
import server/config
import ./outbox { Line }
import ./sizes { ample_memory, max_write_size }
import ./subscription { Outdated, Run }

const timeout = 60s

// One that ends after a long pause may be just about to read, as a client that leaves does.
const last_chance = 2s

// The client has closed its connection.
data Gone {}

pub type Transfer {
  lines: List<Line> = [],
  first: Int? = none,             // the number of the first event, if they're numbered
  outdated: List<Outdated> = [],  // events that come before `lines`
  converted: List<Line> = [],     // their lines, unless those have been dropped
  progress: Progress,
  limited_at: MonotonicTime? = none,
}
  claim if @is_plain() {
    @outdated.is_empty() and @progress.is_within(bytes_of(@lines))
  }

spec fn bytes_of(lines: [Line]) -> [u8] { lines.flat_map(line => line.value.bytes) }

// All that sockets have taken during this call.
pub spec fn sent() -> [u8] {
  Net.write_some.calls.flat_map(call => if call.result is some(:sent(count)) {
    call.args.bytes.first_items(count)
  } else {
    []
  })
}

// The claims leave out numbered events.
pub spec fn Transfer.is_plain(self) -> Bool { @first is none }

pub spec fn Transfer.unsent(self) -> [u8] {
  if @is_plain() { bytes_of(@lines)[@progress.written..] } else { [] }
}

type Progress {
  written: Int = 0,
  moved_at: MonotonicTime,  // when the client last took any of it
  next_byte: u8? = none,    // if the write is stuck
}

spec fn Progress.is_within(self, whole: [u8]) -> Bool {
  0 <= @written <= whole.size and (@next_byte is none or @next_byte == whole.get(@written))
}

fn Progress.new() -> Progress { Progress { moved_at: Clock.monotonic() } }

pub fn Transfer.of_lines(take lines: List<Line>) -> Transfer {
  claim result.is_plain() and result.unsent() == bytes_of(lines)

  Transfer { lines, progress: Progress() }
}

pub fn Transfer.of_text(take text: Text) -> Transfer { Transfer.of_lines([Frozen.of(text)]) }

pub fn Transfer.of_run(take run: Run) -> Transfer {
  Transfer {
    first: run.first,
    outdated: run.converted.map(each => each.event),
    converted: run.converted.map(each => each.line),
    lines: take run.current,
    progress: Progress(),
  }
}

pub fn Transfer.is_done(self) -> Bool { @lines.is_empty() and @outdated.is_empty() }

// Call this once the subscriber has left or been cut off, to let the write time out.
pub fn Transfer.limit(edit self) { @limited_at = @limited_at else Clock.monotonic() }

fn Transfer.has_timed_out(self) -> Bool {
  now = Clock.monotonic()
  @limited_at is some(at) and now - at >= last_chance and now - @progress.moved_at >= timeout
}

// Writes what fits without waiting. Returns false if the client has gone or has timed out.
pub fn Transfer.write_some(edit self, socket: net.ConnId) -> Bool {
  claim if (old self).is_plain() { @is_plain() and sent() + @unsent() == (old self).unsent() }

  is_written = (@progress.has_room(socket) and @write_rest(socket)) catch Gone(_) { return false }
  if is_written { self = Transfer.of_lines([]) }
  if not @converted.is_empty() and not config.has_memory_for_growth(ample_memory) {
    @converted = []
  }

  not @has_timed_out()
}

// Returns whether all of it has been written.
fn Transfer.write_rest(edit self, socket: net.ConnId) -> Bool fails Gone {
  first = @first else return @progress.write_plain(socket, @lines)
  if @converted.is_empty() { @converted = @outdated.map(event => event.line()) }
  @progress.write_numbered(socket, first, @converted + @lines)
}

fn Progress.write_plain(edit self, socket: net.ConnId, lines: [Line]) -> Bool fails Gone {
  proved require @is_within(bytes_of(lines))
  claim @is_within(bytes_of(lines)) and @written >= old @written
  claim sent() == bytes_of(lines)[old @written..@written]
  claim if succeeds { result == (@written == bytes_of(lines).size) }

  if lines is [line] { return @write(socket, line.value, 0) }  // It may be large.
  var joined = ""
  for done, line in lines {
    invariant joined.bytes == bytes_of(lines[..done])

    joined.add(line.value)
  }

  @write(socket, joined, 0)
}

// Puts each event's number into the line that plain subscribers get. A large line isn't copied.
fn Progress.write_numbered(edit self, socket: net.ConnId, first: Int, lines: [Line]) -> Bool
    fails Gone {
  var joined = "", offset = 0
  for i, line in lines {
    joined.add("event {first + i} ")
    json = line.value["event ".size..]
    if json.size < max_write_size {
      joined.add(json)
    } else if @write(socket, joined, offset) and @write(socket, json, offset + joined.size) {
      offset += joined.size + json.size
      joined.clear()
    } else {
      return false
    }
  }

  @write(socket, joined, offset)
}

// A stuck write is tried with one byte, to save making the rest in vain.
fn Progress.has_room(edit self, socket: net.ConnId) -> Bool fails Gone {
  byte = @next_byte else return true
  @write(socket, [byte], @written)
}

// Writes what's left of a part that begins `offset` bytes in. Returns whether all of it has gone.
fn Progress.write(edit self, socket: net.ConnId, part: [u8], offset: Int) -> Bool fails Gone {
  require offset <= @written
  spec start = old @written - offset
  claim old @written <= @written <= max(old @written, offset + part.size)
  claim sent() == if start < part.size { part[start..@written - offset] } else { [] }
  claim if succeeds { result == (@written >= offset + part.size) }
  claim if @next_byte is some(byte) {
    (@written == old @written and @next_byte == old @next_byte)
      or part.get(@written - offset) == some(byte)
  }

  while @written < offset + part.size {
    invariant old @written <= @written <= max(old @written, offset + part.size)
    invariant sent() == if start < part.size { part[start..@written - offset] } else { [] }
    invariant @next_byte is none or identical(self, old self)

    rest = part[@written - offset..]
    :sent(count) = Net.write_some(socket, rest) else fail Gone {}
    if count == 0 {
      @next_byte = rest[0]
      return false
    }

    self = Progress { written: @written + count, moved_at: Clock.monotonic() }
  }

  true
}
