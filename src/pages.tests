test "pages hold what a map does, and no row is left once they're empty" (steps: List<(u8, Int?)>) {
  var pages = Pages.new<Int>(), plain = Map<Int, Int>()
  for (number, item) in steps {
    if item is some(value) {
      pages.put(number, value)
      plain[number] = value
    } else {
      pages.remove(number)
      _ = plain.swap_remove(number)
    }
  }

  for number in 0..256 {
    expect pages.get(number) == plain.get(number)
    pages.remove(number)
  }

  expect pages.rows.is_empty()
}
