// Ties the positions that a comparison looks at to a body's list of items.
part of bodies

proof fn first_item(body: Body, start: Int, end: Int) {
  require 0 <= start <= end, body.is_line_feed(end)
  require every at in start..end { body.bytes[at] != '\n' }
  claim body.items_from(start) == [body.bytes[start..end]] + body.items_from(end + 1)
}

// Returns the line feed after the one at `start`.
spec fn Body.item_end(self, start: Int) -> Int {
  require @is_line_feed(start), start + 1 < @size
  claim @is_item(start, result)
  claim @items_from(start + 1) == [@bytes[start + 1..result]] + @items_from(result + 1)

  end = start + 1 + @bytes[start + 1..].find_or_end('\n')
  proof first_item(self, start + 1, end)
  end
}

proof fn item_is_listed(body: Body, from: Int, start: Int, end: Int) {
  require body.is_line_feed(from), from <= start, body.is_item(start, end)
  claim body.items_from(from + 1).has(body.bytes[start + 1..end])
  decreases start - from

  next = body.item_end(from)
  if from < start { item_is_listed(body, next, start, end) }
}

proof fn copy_is_listed(held: Body, wanted: Body, start: Int, end: Int) {
  require wanted.is_item(start, end), is_held(held, wanted, start, end)
  claim held.item_list().has(wanted.bytes[start + 1..end])

  prove every shift in -wanted.size..held.size {
    if is_copied(held, wanted, start, end, shift) {
      held.item_list().has(wanted.bytes[start + 1..end])
    }
  } by {
    item_is_listed(held, 0, start + shift, end + shift)
  }
}

proof fn held_items_are_listed(held: Body, wanted: Body, from: Int) {
  require wanted.is_line_feed(from), are_held(held, wanted, from, wanted.size - 1)
  claim every item in wanted.items_from(from + 1) { held.item_list().has(item) }
  decreases wanted.size - from

  if from + 1 < wanted.size {
    next = wanted.item_end(from)
    copy_is_listed(held, wanted, from, next)
    held_items_are_listed(held, wanted, next)
  }
}

// Returns the line feed before an item that's known to come after `from`.
spec fn place_of(body: Body, from: Int, item: [u8]) -> Int {
  require body.is_line_feed(from), body.items_from(from + 1).has(item)
  claim body.is_item(result, result + item.size + 1)
  claim body.bytes[result + 1..result + item.size + 1] == item
  decreases body.size - from

  next = body.item_end(from)
  if body.bytes[from + 1..next] == item { from } else { place_of(body, next, item) }
}

proof fn next_item_is_held(held: Body, wanted: Body, start: Int) {
  require wanted.is_line_feed(start), start + 1 < wanted.size
  claim if held.covers(wanted) {
    any end in start + 1..wanted.size {
      wanted.is_item(start, end) and is_held(held, wanted, start, end)
    }
  }

  end = wanted.item_end(start)
  item_is_listed(wanted, 0, start, end)
  if held.covers(wanted) {
    place = place_of(held, 0, wanted.bytes[start + 1..end])
    prove is_copied(held, wanted, start, end, place - start)
  }
}
