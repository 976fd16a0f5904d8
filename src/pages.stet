// Items with consecutive numbers, kept a page to a row. A table doubles when it's full, and all of
// a topic's subscribers may reach that point with one event. With a row for each item, that could
// take more memory than the broker has left.
import shared_state { Table, Visitor }
import ./sizes { page_size }

pub type Pages<T: Copy + Owned> { rows: Table<Int, List<T?>> }
  claim every key: Int {
    if @rows.get(key) is some(page) { page.size == page_size }
  }

pub spec fn Pages.item(self, number: Int) -> T? {
  opaque
  if not (0 <= number <= Int.max_value()) { return none }
  page = @rows.get(number / page_size) else return none
  slot = page.get(number % page_size) else return none
  slot
}

pub fn Pages.new<T: Copy + Owned>() -> Pages<T> { Pages { rows: Table() } }

pub fn Pages.visit(edit self, edit visitor: Visitor) {
  claim every number: Int { identical(@item(number), (old self).item(number)) }

  @rows.visit(edit visitor)
}

pub fn Pages.get(self, number: Int) -> T? {
  require number >= 0
  claim identical(result, @item(number))

  page = try @rows.get(number / page_size)
  page[number % page_size]
}

pub fn Pages.put(edit self, number: Int, take item: T) {
  require number >= 0
  claim identical(@item(number), some(item))
  claim every other: Int {
    other == number or identical(@item(other), (old self).item(other))
  }

  key = number / page_size
  if not @rows.has(key) { @rows.put(key, List.filled(page_size, none)) }
  @rows.at_to_edit(key)[number % page_size] = item
}

pub fn Pages.remove(edit self, number: Int) {
  require number >= 0
  claim @item(number) is none
  claim every other: Int {
    other == number or identical(@item(other), (old self).item(other))
  }

  key = number / page_size
  edit page = @rows.get_to_edit(key) else return
  page[number % page_size] = none
  if page.all(slot => slot is none) { @rows.remove(key) }
}
