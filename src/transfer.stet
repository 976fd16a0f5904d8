// A transfer is a write to a subscriber, made a piece at a time so that its task can see to other
// things in between. It waits for as long as it takes, unless it has been allowed to time out. Each
// kind of subscriber has its own kind of transfer, and this file has what they share.
//
// Any number of these may get stuck when memory is already full. So one that's waiting holds only
// lines that others share, and joins them again when the socket has room.
part transfer_named, transfer_plain

import net
import tasks
import server/config
import server/listener
import ./outbox { Line }
import ./sizes { ample_memory, max_write_size }
import ./subscription { Converted, Outdated, Run }

const timeout = 60s

// One that ends after a long pause may be just about to read, as a client that leaves does.
const last_chance = 2s

// The client has closed its connection.
data Gone {}

// All that sockets have taken during this call.
pub spec fn sent() -> [u8] {
  Net.write_some.calls.flat_map(call => if call.result is some(:sent(count)) {
    call.args.bytes.first_items(count)
  } else {
    []
  })
}

pub fn wait_for_room(socket: net.ConnId) fails listener.EndReason {
  wait_for_sockets(to_read: [], to_write: [socket])
  if tasks.is_canceled() { fail :aborted }
}

// This returns early if it's canceled.
pub fn wait_for_room_or_input(socket: net.ConnId) {
  wait_for_sockets(to_read: [socket], to_write: [socket])
}

// A socket only says that it's ready once it has a lot of room, so this gives up after a second, to
// let the caller see whether a slow client has made any.
fn wait_for_sockets(to_read: [net.ConnId], to_write: [net.ConnId]) {
  _ = tasks.limit_waits(1s, () => Net.wait_for_any(to_read, to_write))
}

// How far a transfer has got.
type Progress {
  written: Int = 0,
  moved_at: MonotonicTime,          // when the client last took any of it
  next_byte: u8? = none,            // if the write is stuck
  ended_at: MonotonicTime? = none,  // when the client was found to have left or been cut off
}

spec fn Progress.is_within(self, whole: [u8]) -> Bool {
  0 <= @written <= whole.size and (@next_byte is none or @next_byte == whole.get(@written))
}

fn Progress.new() -> Progress { Progress { moved_at: Clock.monotonic() } }

fn Progress.allow_timeout(edit self) { @ended_at = @ended_at else Clock.monotonic() }

fn Progress.has_timed_out(self) -> Bool {
  ended_at = @ended_at else return false
  now = Clock.monotonic()
  now - ended_at >= last_chance and now - @moved_at >= timeout
}

// Tries a stuck write again with just its next byte, to save making the rest in vain. Returns false
// if it's still stuck.
fn Progress.write_stuck_byte(edit self, socket: net.ConnId) -> Bool fails Gone {
  byte = @next_byte else return true
  @write(socket, [byte], @written)
}

// Writes what's left of a part that begins `offset` bytes in. Returns whether all of it has gone.
fn Progress.write(edit self, socket: net.ConnId, part: [u8], offset: Int) -> Bool fails Gone {
  require offset <= @written
  spec start = old @written - offset
  claim old @written <= @written <= max(old @written, offset + part.size)
  claim sent() == if start < part.size { part[start..@written - offset] } else { [] }
  claim if succeeds { result == (@written >= offset + part.size) }
  claim if @next_byte is some(byte) {
    (@written == old @written and @next_byte == old @next_byte)
      or part.get(@written - offset) == some(byte)
  }

  while @written < offset + part.size {
    invariant old @written <= @written <= max(old @written, offset + part.size)
    invariant sent() == if start < part.size { part[start..@written - offset] } else { [] }
    invariant @next_byte is none or identical(self, old self)

    rest = part[@written - offset..]
    :sent(count) = Net.write_some(socket, rest) else fail Gone {}
    if count == 0 {
      @next_byte = rest[0]
      return false
    }

    self = Progress { written: @written + count, moved_at: Clock.monotonic(), ended_at: @ended_at }
  }

  true
}
