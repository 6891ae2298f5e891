// Lemmas about reading a line of references.
part of references

spec fn Unsettled.is_right(self, messages: [Message]) -> Bool {
  message = messages.get(@message) else return false
  @references == (message.references else []) and message.reference_list().size > 0
}

// Whether `nodes` has what each of a message's references leads to.
spec fn are_referred_to(nodes: [Node], messages: [Message], message: Node) -> Bool {
  ids = messages.get(message)?.reference_list() else return false
  ids.size == nodes.size and every at, id in ids { is_found(messages, id, nodes[at]) }
}

spec fn are_split(unsettled: [Unsettled], ids: [[u8]], bounds: [Int]) -> Bool {
  bounds.size == unsettled.size + 1
    and (every id in ids { is_word(id) })
    and every k, one in unsettled {
      0 <= bounds[k] <= bounds[k + 1] <= ids.size
        and one.references.word_list() == ids[bounds[k]..bounds[k + 1]]
    }
}

spec fn is_linked_or_unsettled(
  parentage: Parentage,
  node: Int,
  parent: Node,
  unsettled: [Unsettled],
) -> Bool {
  has_present_parent(parentage, node, parent) or any one in unsettled { one.message == node }
}

// Whether this is a message's last reference, or is empty because it has none.
spec fn is_last_id(id: [u8], message: Message) -> Bool {
  not id.has('\n')
    and (id.size == 0) == ((message.references else []).size == 0)
    and message.reference_list().last() == if id.size == 0 { none } else { some(id) }
}

proof fn highest_bit(mask: u64) {
  claim mask == 0 or has_bit(mask, 63 - mask.leading_zeros())
  claim every k in 0..64 { k < 64 - mask.leading_zeros() or not has_bit(mask, k) }
}

proof fn line_is_in_place(all: [[u8]], k: Int, text: [u8]) {
  require 0 <= k < all.size, joined(all).is_prefix_of(text)
  claim joined(all[..k + 1]).size == joined(all[..k]).size + all[k].size + 1 <= text.size
  claim every at in joined(all[..k]).size..joined(all[..k]).size + all[k].size {
    text[at] == all[k][at - joined(all[..k]).size]
  }

  claim text[joined(all[..k]).size + all[k].size] == '\n'
  claim k == 0 or (joined(all[..k]).size > 0 and text[joined(all[..k]).size - 1] == '\n')
}

proof fn last_word(line: [u8], start: Int) {
  require 0 <= start < line.size, start == 0 or is_blank(line[start - 1])
  require every at in start..line.size { line[at] > ' ' }
  claim line.word_list().last() == line[start..]
  decreases line.size

  first = line.word_start(0)
  end = line.word_end(first + 1)
  if first < start { last_word(line[end..], start - end) }
}

proof fn last_id_is_found(message: Message, start: Int) {
  require message.is_well_formed(), 0 <= start <= (message.references else []).size
  require start == 0 or is_blank((message.references else [])[start - 1])
  require every byte in (message.references else [])[start..] { byte > ' ' }
  claim is_last_id((message.references else [])[start..], message)

  line = message.references else []
  if line.size > 0 { last_word(line, start) }
}

// Whether `firsts` has the first message of each run, and then the count.
spec fn are_first_messages(firsts: [Int], runs: [(Int, Run)]) -> Bool {
  firsts.size == runs.size + 1
    and (every k in 0..=runs.size { firsts[k] == messages_in_runs(runs[..k]) })
    and (every k in 0..runs.size { firsts[k + 1] == firsts[k] + runs[k].1.count })
    and every later in 0..=runs.size {
      every k in 0..later { firsts[k] <= firsts[later] }
    }
}
