// Each line taken is shown by its size.
fn take_sizes(edit outbox: Outbox) -> List<Int>? {
  :events(lines) = outbox.take_batch() else return none
  lines.map(line => Int(line.value.size))
}

fn line_of(size: Size) -> Frozen<Text> { Frozen.of("x".repeat(size)) }

test "small lines are batched in order, and a large one goes alone" {
  var outbox = Outbox(16 << 20)
  for size in [1, 2, 100_000, 3] { expect outbox.add(line_of(size)) }
  expect take_sizes(edit outbox) == some([1, 2])
  expect take_sizes(edit outbox) == some([100_000])
  expect take_sizes(edit outbox) == some([3])
  expect not outbox.has_output() and outbox.backlog == 0
}

test "lines keep their order however far the outbox falls behind" (steps: List<u8?>) {
  var outbox = Outbox(256 << 20), added = 0, taken = 0
  for step in steps.first_items(12) {
    for _ in 0..8 * Int(step else 0) {
      expect outbox.add(Frozen.of("{added}"))
      added += 1
    }

    if step is none and outbox.take_batch() is :events(lines) {
      expect lines.map(line => copy line.value)
        == List.filled_by(min(added - taken, 1024), i => "{taken + i}")
      taken += lines.size
    }
  }

  expect outbox.waiting_count() == added - taken
}

test "making room doesn't undo a cut" {
  var outbox = Outbox(16 << 20)
  line = line_of(1 << 20)
  for _ in 0..15 { expect outbox.add(line) }
  expect not outbox.add(line)
  for _ in 0..15 { expect take_sizes(edit outbox) == some([1 << 20]) }
  expect not outbox.add(line_of(1))
  expect outbox.has_output() and outbox.take_batch() is :cut_off
}

test "a backlog may reach its size exactly, and taking a line gives its room back" {
  (size, lines_per_batch) = each((4096, 16), (16 << 20, 1), (256 << 20, 1))
  var outbox = Outbox(size)
  line = line_of(size / 16 - 64)
  for _ in 0..16 { expect outbox.add(line) }
  _ = outbox.take_batch()
  for _ in 0..lines_per_batch { expect outbox.add(line) }
  expect not outbox.add(line_of(0))
}

test "an empty backlog takes a line that's over its size, and no more while that waits" {
  var outbox = Outbox(4096)
  expect outbox.add(line_of(5000))
  expect take_sizes(edit outbox) == some([5000])
  expect outbox.add(line_of(6000))
  expect not outbox.add(line_of(0))
  expect take_sizes(edit outbox) == some([6000])
  expect not outbox.add(line_of(0))
  expect outbox.take_batch() is :cut_off
}
