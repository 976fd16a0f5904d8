// Items with consecutive numbers, kept a page to a row. A table doubles when it's full, and all of
// a topic's subscriptions may reach that point with one event. With a row for each item, that could
// take more memory than the broker has left.
import shared_state { Table, Visitor }

const page_size = 32

pub type Pages<T: Copy + Owned> { rows: Table<Int, List<T?>> }

pub fn Pages.new<T: Copy + Owned>() -> Pages<T> { Pages { rows: Table() } }
pub fn Pages.visit(edit self, edit visitor: Visitor) { @rows.visit(edit visitor) }

pub fn Pages.get(self, number: Int) -> T? {
  page = try @rows.get(number.floor_div(page_size))
  page[number.floor_mod(page_size)]
}

pub fn Pages.put(edit self, number: Int, take item: T) {
  key = number.floor_div(page_size)
  if not @rows.has(key) { @rows.put(key, List.filled(page_size, none)) }
  @rows.at_to_edit(key)[number.floor_mod(page_size)] = item
}

pub fn Pages.remove(edit self, number: Int) {
  key = number.floor_div(page_size)
  edit page = @rows.get_to_edit(key) else return
  page[number.floor_mod(page_size)] = none
  if page.all(slot => slot is none) { @rows.remove(key) }
}
