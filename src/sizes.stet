// The sizes that bound the broker's memory and its turns, together so that they can be checked
// against each other. talk_memory.stet uses them to decide when memory is short.

pub const kib = 1 << 10
pub const mib = 1 << 20

// What a client may send, and so what an event may come to.

pub const max_line_size = mib
pub const max_version_size = 64 * kib

// On each side of a topic. Every pair of versions has a plan, so the work grows as the square.
pub const max_versions = 32

// Converting adds only names and defaults to a line. Those come from the declarations of the
// publisher's and the subscriber's versions, which together have `declared` bytes.
fn longest_converted(line_size: Int, declared: Int) -> Int { line_size + declared }

const max_event_line = longest_converted(max_line_size, 2 * max_version_size)

// Backlogs.

// How many bytes may wait for one subscriber, unless they're all of one event.
pub type BacklogSize = Int where 4096 <= it <= 268_435_456
pub const default_backlog = 16 * mib

// A line's weight is its size and this, which is roughly what it takes to keep one.
pub const overhead_per_line = 64
pub const max_weight = max_event_line + overhead_per_line

// No line for this event weighs more. The declarations are counted twice, to be safe.
pub fn max_weight_of(source_size: Size, declared: Int) -> Int {
  longest_converted("event \n".size + source_size, 2 * declared) + overhead_per_line
}

// Writes. A connection whose write is stuck holds a list of its lines, but shares the lines.

pub const max_write_size = 64 * kib  // Small lines are joined into writes of about this size.
pub const max_batch_lines = 1024     // in a write to a plain subscriber
pub const max_run_lines = 256        // to a named one; 1,024 could outgrow memory_per_busy_client

// Turns. Work is counted in bytes and not in time, which a busy machine could use up in one write.

// The weight of the lines that publishers may make before they let subscribers write.
pub const max_burst = 64 * kib

// Converting an event again costs this beyond its bytes. Even `{}` may have 1,000 defaults to fill.
pub const work_per_conversion = kib
pub const max_work_per_run = 64 * kib
pub const max_work_per_turn = mib  // Other clients are served after this much, over several runs.

// Memory that's kept free, below the 70% that lasting data may fill.

// The least that's kept, for reading an event and making the longest of its lines.
pub const working_memory = 32 * mib

// Each client is counted in two ways. The listener lets in one for each slot that fits in half of
// memory, which is four for each MiB. A slot is for a version and a write, and sets nothing aside.
pub const memory_per_slot = max_version_size + max_write_size

// This is what's really kept free for each, once that comes to more than `working_memory`. It's for
// the stack, the input, and freed pages that the runtime is slow to take back. It leaves out the
// version, which is lasting data by then. With every slot taken, it comes to a quarter of memory.
pub const memory_per_busy_client = 64 * kib

// The most that one change was measured to take, apart from the event or the version that it adds,
// rounded up. They depend on `page_size`, since each change copies the pages that it edits.
pub const growth_per_client = kib          // when a join doubles the tables of clients
pub const growth_per_subscriber = 2 * kib  // for an event's drafts of its row, and a new page
pub const growth_per_waiting_event = 8     // when an event doubles its table of pages
pub const page_size = 8                    // in lines

// A publisher needs an allowance to read a line that's longer than this. The first few fit in
// `working_memory`, and more is kept free for the rest.
pub const max_short_line = 16 * kib
pub const memory_per_long_line = 3 * max_line_size  // for the input buffer, and a copy of the line
pub const long_lines_in_working_memory = 4

// Memory that's spare beyond that, which is counted in whole MiB.

// Any event's lines fit in this, one for each reader version, so there's no need to count further.
pub const room_for_any_event = max_versions * max_event_line.round_up(mib)

// With this much below the 70%, keeping a converted line can't get any event refused.
pub const ample_memory = 128 * mib
