test "the sizes that are worked out are those that the memory budget was measured with" {
  expect max_event_line == 1_179_648 and max_weight == 1_179_712
  expect max_weight_of(source_size: 1000, declared: 20) == 1111
  expect memory_per_slot == 128 * kib and memory_per_long_line == 3 * mib
  expect room_for_any_event == 64 * mib
}

test "each part of the memory budget covers what it's meant to" {
  expect long_lines_in_working_memory * memory_per_long_line + max_event_line <= working_memory
  expect memory_per_busy_client <= memory_per_slot
  expect working_memory + room_for_any_event <= ample_memory
}
