// Shows that comparing items by their numbers is the same as comparing their bytes.
part of cover

// Whether `numbers` stand for just the items of `body`, where `items` has what each stands for.
spec fn are_numbers_of(numbers: [Int], items: [[u8]], body: Body) -> Bool {
  (every number in numbers {
    0 <= number < items.size and body.item_list().has(items[number])
  })
    and every item in body.item_list() {
      any number in numbers { 0 <= number < items.size and items[number] == item }
    }
}

proof fn numbers_compare_as_items(
  items: [[u8]],
  held_numbers: [Int],
  held: Body,
  wanted_numbers: [Int],
  wanted: Body,
) {
  require every later in 0..items.size {
    every number in 0..later { items[number] != items[later] }
  }

  require are_numbers_of(held_numbers, items, held), are_numbers_of(wanted_numbers, items, wanted)
  claim is_subset(wanted_numbers, held_numbers) == held.covers(wanted)
}

// Whether `replies` are just the listed rows from `start` to `end`.
spec fn are_replies(
  replies: [Reply],
  rows: [Row],
  collection: Collection,
  covers: [u32],
  start: Int,
  end: Int,
) -> Bool {
  (every reply in replies {
    start <= reply.row < end
      and is_listed(rows, collection, covers, reply.row)
      and reply.body.item_list() == collection.items_of(rows[reply.row].node)
  })
    and every at in start..end {
      if is_listed(rows, collection, covers, at) {
        any reply in replies { reply.row == at }
      }
    }
}

// Whether a row's verdict is right, given those of the rows after it.
spec fn is_judged(rows: [Row], collection: Collection, covers: [u32], at: Int) -> Bool {
  if not 0 <= at < rows.size == covers.size { return false }
  cover = covers[at]
  if rows[at].node >= collection.message_count { return cover == at }
  (cover == at
      or (is_listed(rows, collection, covers, cover)
        and is_full_reply(rows, collection, at, cover)))
    and if are_nested(rows) {
      every below in at + 1..rows.size {
        if is_listed(rows, collection, covers, below)
            and is_full_reply(rows, collection, at, below) {
          at < cover <= below
        }
      }
    }
}

proof fn verdicts_keep_the_rules(rows: [Row], collection: Collection, covers: [u32]) {
  require covers.size == rows.size,
    every at in 0..rows.size { is_judged(rows, collection, covers, at) }
  claim misses_no_text(rows, collection, covers)
  claim if are_nested(rows) {
    rereads_nothing(rows, collection, covers) and are_first_covers(rows, collection, covers)
  }

  // A reply that isn't listed has a cover, which is in the same branch and has all that it has.
  prove every at in 0..rows.size {
    every below in at + 1..rows.size {
      if are_nested(rows) and is_full_reply(rows, collection, at, below) {
        is_listed(rows, collection, covers, covers[below])
          and is_full_reply(rows, collection, at, covers[below])
      }
    }
  }
}
