// Ties the positions that a comparison looks at to a body's list of items.
part of bodies

proof fn item_is_listed(body: Body, from: Int, start: Int, end: Int) {
  require body.is_line_feed(from), from <= start, body.is_item(start, end)
  claim lines_in(body.bytes, from + 1, body.size).has(body.bytes[start + 1..end])
  decreases start - from

  next = from + 1 + body.bytes[from + 1..].find_or_end('\n')
  if from < start {
    prove next <= start
    item_is_listed(body, next, start, end)
  } else {
    prove next == end
  }
}

proof fn copy_is_listed(held: Body, wanted: Body, start: Int, end: Int) {
  require wanted.is_item(start, end), is_held(held, wanted, start, end)
  claim held.item_list().has(wanted.bytes[start + 1..end])

  prove every shift in -wanted.size..held.size {
    if is_copied(held, wanted, start, end, shift) {
      held.item_list().has(wanted.bytes[start + 1..end])
    }
  } by {
    prove every at in start + shift..=end + shift { held.bytes[at] == wanted.bytes[at - shift] }
    prove held.bytes[start + shift + 1..end + shift] == wanted.bytes[start + 1..end]
    item_is_listed(held, 0, start + shift, end + shift)
  }
}

proof fn held_items_are_listed(held: Body, wanted: Body, from: Int) {
  require wanted.is_line_feed(from), are_held(held, wanted, from, wanted.size - 1)
  claim every item in lines_in(wanted.bytes, from + 1, wanted.size) { held.item_list().has(item) }
  decreases wanted.size - from

  if from + 1 < wanted.size {
    next = from + 1 + wanted.bytes[from + 1..].find_or_end('\n')
    prove wanted.is_item(from, next)
    copy_is_listed(held, wanted, from, next)
    held_items_are_listed(held, wanted, next)
  }
}

// Returns the line feed before an item that's known to come after `from`.
spec fn place_of(body: Body, from: Int, item: [u8]) -> Int {
  require body.is_line_feed(from), lines_in(body.bytes, from + 1, body.size).has(item)
  claim body.is_item(result, result + item.size + 1)
  claim body.bytes[result + 1..result + item.size + 1] == item
  decreases body.size - from

  next = from + 1 + body.bytes[from + 1..].find_or_end('\n')
  if body.bytes[from + 1..next] == item { from } else { place_of(body, next, item) }
}

proof fn next_item_is_held(held: Body, wanted: Body, start: Int) {
  require wanted.is_line_feed(start), start + 1 < wanted.size
  claim if held.covers(wanted) {
    any end in start + 1..wanted.size {
      wanted.is_item(start, end) and is_held(held, wanted, start, end)
    }
  }

  end = start + 1 + wanted.bytes[start + 1..].find_or_end('\n')
  prove wanted.is_item(start, end)
  item_is_listed(wanted, 0, start, end)
  if held.covers(wanted) {
    place = place_of(held, 0, wanted.bytes[start + 1..end])
    prove is_copied(held, wanted, start, end, place - start)
  }
}
