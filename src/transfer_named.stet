// A write to a named subscriber, whose events each get their number as they're written.
part of transfer

pub type NamedTransfer { content: Content, progress: Progress }
  claim if @content is :message(text) { @progress.is_within(text.bytes) }

type Content = message(Text) | events(Numbered) | done

type Numbered {
  first: Int,
  outdated: List<Outdated> = [],
  converted: List<Line> = [],  // their lines, unless those have been dropped to save memory
  current: List<Line>,         // the events after those
}

spec fn NamedTransfer.unsent_message(self) -> [u8] {
  if @content is :message(text) { text.bytes[@progress.written..] } else { [] }
}

pub fn NamedTransfer.of_message(take text: Text) -> NamedTransfer {
  claim result.content is :message(_) and result.unsent_message() == text.bytes

  NamedTransfer { content: :message(text), progress: Progress() }
}

pub fn NamedTransfer.of_run(take run: Run) -> NamedTransfer {
  if run.size() == 0 { return finished() }
  var events = Numbered { first: run.first, current: take run.current }
  events.outdated.reserve(run.converted.size)
  events.converted.reserve(run.converted.size)
  for each in take run.converted {
    Converted { event, line } = take each
    events.outdated.push(event)
    events.converted.push(line)
  }

  NamedTransfer { content: :events(events), progress: Progress() }
}

fn finished() -> NamedTransfer { NamedTransfer { content: :done, progress: Progress() } }

pub fn NamedTransfer.is_done(self) -> Bool { @content is :done }

// Call this once the subscriber has left or been cut off.
pub fn NamedTransfer.allow_timeout(edit self) { @progress.allow_timeout() }

// Writes what fits without waiting. Returns false if the client has gone or has timed out.
pub fn NamedTransfer.write_some(edit self, socket: net.ConnId) -> Bool {
  // A message is written once and in order. Putting numbers into events is only tested.
  claim if old @content is :message(_) {
    @content is not :events(_) and sent() + @unsent_message() == (old self).unsent_message()
  }

  is_written = (@progress.write_stuck_byte(socket) and @write_rest(socket)) catch Gone(_) {
    return false
  }

  if is_written { self = finished() }
  if edit @content is :events(events) { events.save_memory() }
  not @progress.has_timed_out()
}

// Returns whether all of it has been written.
fn NamedTransfer.write_rest(edit self, socket: net.ConnId) -> Bool fails Gone {
  match edit @content {
    :message(text) => @progress.write(socket, text, 0)
    :events(events) => @progress.write_numbered(socket, events.first, events.lines())
    :done => true
  }
}

fn Numbered.lines(edit self) -> List<Line> {
  if @converted.is_empty() { @converted = @outdated.map(event => event.line()) }
  @converted + @current
}

// No other subscriber shares a converted line.
fn Numbered.save_memory(edit self) {
  if not @converted.is_empty() and not config.has_memory_for_growth(ample_memory) {
    @converted = []
  }
}

// Puts each event's number into the line that plain subscribers get. A large line isn't copied.
fn Progress.write_numbered(edit self, socket: net.ConnId, first: Int, lines: [Line]) -> Bool
    fails Gone {
  var joined = "", offset = 0
  for i, line in lines {
    joined.add("event {first + i} ")
    json = line.value["event ".size..]
    if json.size < max_write_size {
      joined.add(json)
    } else if @write(socket, joined, offset) and @write(socket, json, offset + joined.size) {
      offset += joined.size + json.size
      joined.clear()
    } else {
      return false
    }
  }

  @write(socket, joined, offset)
}
