import ./declaration

fn version_of(text: Str) -> Frozen<Type> { Frozen.of(declaration.parse(text)) }

fn kept_of(line_size: Size, source_size: Size = 0) -> Kept {
  sent = Sent { source: " ".repeat(source_size) }
  Kept { sent: Frozen.of(sent), line: Frozen.of("x".repeat(line_size)) }
}

fn with_lines(sizes: [Size]) -> Subscription {
  var named = Subscription("billing", version_of(`{}`))
  for size in sizes { expect named.add(kept_of(size)) }
  named
}

// Each event taken is shown by its number and its line's size.
fn take_sizes(edit named: Subscription) -> List<(Int, Int)> {
  run = named.take_run()
  List.filled_by(run.lines.size, i => (run.first + i, Int(run.lines[i].value.size)))
}

test "each connection gets the events that weren't acknowledged, with the same numbers" {
  var named = with_lines([10, 100_000, 30])
  expect take_sizes(edit named) == [(1, 10), (2, 100_000)]
  expect take_sizes(edit named) == [(3, 30)]
  expect not named.has_output()
  for number in [1, 1, 0] { named.acknowledge(number) }
  named.connect()
  expect named.waiting_count() == 2
  expect take_sizes(edit named) == [(2, 100_000)]
}

test "an ack may cover what an earlier connection was given, and no more" {
  var named = with_lines([100_000, 100_000, 30])
  expect named.acknowledge(1) fails NotDelivered {}
  for _ in 0..2 { _ = named.take_run() }
  named.connect()
  expect named.acknowledge(3) fails NotDelivered {}
  named.acknowledge(2)
  expect take_sizes(edit named) == [(3, 30)]
}

test "a backlog may reach 16 MiB exactly, and only an ack gives room back" {
  var named = with_lines([])
  kept = kept_of(100_000, (1 << 20) - 100_064)
  for _ in 0..16 { expect named.add(kept) }
  while named.has_output() { _ = named.take_run() }
  named.acknowledge(1)
  expect named.add(kept)
  expect not named.add(kept_of(0))

  // Making room doesn't undo the cut.
  named.acknowledge(16)
  expect not named.add(kept_of(0))
  expect take_sizes(edit named) == [(17, 100_000)] and not named.has_ended()
  named.acknowledge(17)
  expect named.has_ended() and named.backlog == 0 and named.waiting.is_empty()
}
