// A write to a plain subscriber, which gets its lines just as they are.
part of transfer

pub type PlainTransfer { lines: List<Line>, progress: Progress }
  claim @progress.is_within(bytes_of(@lines))

spec fn bytes_of(lines: [Line]) -> [u8] { lines.flat_map(line => line.value.bytes) }

pub spec fn PlainTransfer.unsent(self) -> [u8] { bytes_of(@lines)[@progress.written..] }

pub fn PlainTransfer.new(take lines: List<Line>) -> PlainTransfer {
  claim result.unsent() == bytes_of(lines)

  PlainTransfer { lines, progress: Progress() }
}

pub fn PlainTransfer.is_done(self) -> Bool { @lines.is_empty() }

// Call this once the subscriber has left or been cut off.
pub fn PlainTransfer.allow_timeout(edit self) { @progress.allow_timeout() }

// Writes what fits without waiting. Returns false if the client has gone or has timed out.
pub fn PlainTransfer.write_some(edit self, socket: net.ConnId) -> Bool {
  claim sent() + @unsent() == (old self).unsent()

  is_written = (@progress.write_stuck_byte(socket)
      and @progress.write_plain(socket, @lines)) catch Gone(_) {
    return false
  }

  if is_written { self = PlainTransfer([]) }
  not @progress.has_timed_out()
}

// Returns whether all of them have been written.
fn Progress.write_plain(edit self, socket: net.ConnId, lines: [Line]) -> Bool fails Gone {
  proved require @is_within(bytes_of(lines))
  claim @is_within(bytes_of(lines)) and @written >= old @written
  claim sent() == bytes_of(lines)[old @written..@written]
  claim if succeeds { result == (@written == bytes_of(lines).size) }

  if lines is [line] { return @write(socket, line.value, 0) }  // It may be large.
  var joined = ""
  for done, line in lines {
    invariant joined.bytes == bytes_of(lines[..done])

    joined.add(line.value)
  }

  @write(socket, joined, 0)
}
