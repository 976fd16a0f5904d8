import ./declaration { version_of }
import ./event

fn kept_of(line_size: Size, source_size: Size = 0) -> Kept {
  origin = Origin { tag: ClientId(1), version: version_of(`{}`) }
  sent = Sent { origin, source: " ".repeat(source_size) }
  Kept { sent: Frozen.of(sent), line: Frozen.of("x".repeat(line_size)) }
}

fn with_lines(sizes: [Size]) -> Subscription {
  var named = Subscription("billing", version_of(`{}`), 16 << 20)
  for size in sizes { expect named.add(kept_of(size)) }
  named
}

// Returns each event's number and line.
fn take_lines(edit named: Subscription) -> List<(Int, Line)> {
  :events(run) = named.take_run() else panic("it was cut off")
  lines = run.converted.map(each => each.line) + run.current
  List.filled_by(lines.size, i => (run.first + i, lines[i]))
}

fn take_sizes(edit named: Subscription) -> List<(Int, Int)> {
  take_lines(edit named).map(((number, line)) => (number, Int(line.value.size)))
}

test "each connection gets the events that weren't acknowledged, with the same numbers" {
  var named = with_lines([10, 100_000, 30])
  expect take_sizes(edit named) == [(1, 10), (2, 100_000)]
  expect take_sizes(edit named) == [(3, 30)]
  expect not named.has_output()
  for number in [1, 1, 0] { named.acknowledge(number) }
  named.rewind()
  expect named.waiting_count() == 2
  expect take_sizes(edit named) == [(2, 100_000)]
}

test "an ack may cover what an earlier connection was given, and no more" {
  var named = with_lines([100_000, 100_000, 30])
  expect named.acknowledge(1) fails NotDelivered {}
  for _ in 0..2 { _ = named.take_run() }
  named.rewind()
  expect named.acknowledge(3) fails NotDelivered {}
  named.acknowledge(2)
  expect take_sizes(edit named) == [(3, 30)]
}

test "a backlog may reach its size exactly, and only an ack gives room back" {
  (size, line_size) = each((4096, 100), (16 << 20, 100_000), (256 << 20, 100_000))
  var named = Subscription("billing", version_of(`{}`), size)
  kept = kept_of(line_size, size / 16 - line_size - 64)
  for _ in 0..16 { expect named.add(kept) }
  while named.has_output() { _ = named.take_run() }
  named.acknowledge(1)
  expect named.add(kept)
  expect not named.add(kept_of(0))

  // Making room doesn't undo the cut.
  named.acknowledge(16)
  expect not named.add(kept_of(0))
  expect take_sizes(edit named) == [(17, line_size)] and not named.has_ended()
  named.acknowledge(17)
  expect named.has_ended() and named.backlog == 0 and named.waiting.get(17) is none
}

test "an empty backlog takes an event that's over its size, and no more while that waits" {
  var named = Subscription("billing", version_of(`{}`), 4096)
  expect named.add(kept_of(5000))
  expect take_sizes(edit named) == [(1, 5000)]
  named.acknowledge(1)
  expect named.add(kept_of(6000))
  expect take_sizes(edit named) == [(2, 6000)]
  expect not named.add(kept_of(0))
  named.acknowledge(2)
  expect not named.add(kept_of(0)) and named.has_ended()
}

fn add_event(edit named: Subscription, tag: Int, declared: Str, source: Str) {
  origin = Origin { tag: ClientId(tag), version: version_of(declared) }
  planned = conversion.between(origin.version, named.version)
  line = line_for(planned, event.read(source, origin.version.value))
  expect named.add(Kept { sent: Frozen.of(Sent { origin, source }), line })
}

fn replayed(edit named: Subscription) -> List<Text> {
  named.rewind()
  take_lines(edit named).map(((_, line)) => copy line.value.trim_prefix("event ").trim_end())
}

test "a new version gets each event from what was sent, whatever the versions in between" {
  var named = with_lines([])
  add_event(edit named, 1, `{a: int8, b: int8 = 5}`, `{"a":1}`)
  named.change_version(version_of(`{c: int8 = 7}`))
  add_event(edit named, 2, `{a: int16}`, `{"a":2}`)
  expect replayed(edit named) == [`{"c":7}`, `{"c":7}`]
  named.change_version(version_of(`{z was a: int64, b: int8 = 0, c: int8 = 8}`))
  expect replayed(edit named) == [`{"z":1,"b":5,"c":8}`, `{"z":2,"b":0,"c":8}`]
  named.acknowledge(2)
  expect named.conversions.value.is_empty()
}

test "a version is refused for the oldest waiting event that it can't read" {
  var named = with_lines([])
  for bits in [64, 8, 32, 64] { add_event(edit named, bits, "\{a: int{bits}}", `{"a":1}`) }
  _ = named.take_run()
  named.acknowledge(1)
  expect named.change_version(version_of(`{a: int8}`)) fails Unreadable { number: 3, .. }
  expect replayed(edit named) == [`{}`, `{}`, `{}`]
}

test "a run converts only a few events again, however short their lines are" {
  (size, most) = each((0, 64), (70_000, 1))
  var named = with_lines([])
  for _ in 0..=most { add_event(edit named, 1, `{}`, `{}` + " ".repeat(size)) }
  named.change_version(version_of(`{a: int8 = 0}`))
  expect 1 <= replayed(edit named).size <= most
}
