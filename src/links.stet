// Finds each message's parent, and makes placeholders for the parents that are missing.
import parallel
import ./collection { Message, split_last_reference }
import ./id_table { IdTable, Repeat }
import ./tuning { Tuning, lookahead }

// A message or a placeholder. The messages are numbered first, in input order, and then the
// placeholders, in the order that they were needed.
pub type Node = u32
pub const no_node: Node = u32.max_value()

// Each node's identifier and parent, which may be `no_node`. The parents can form loops.
pub data Links { ids: List<[u8]>, parents: List<Node> }

pub type LinkError = repeated_id(Repeat) | too_many_ids

// A message whose last `size` references are missing. `ancestor` is the one before those.
data Gap { message: Node, size: Size, ancestor: Node }

// Gaps in input order. `missing` has the identifiers of each in turn, nearest first.
data Gaps { gaps: List<Gap>, missing: List<[u8]> }

// Goes back through a message's references until one is present, adding the others to `missing`.
fn measure_gap(message: Node, references: [u8], present: IdTable, edit missing: List<[u8]>) -> Gap {
  from references

  var rest = references, size = 0
  while not rest.is_empty() {
    (earlier, last) = split_last_reference(rest)
    if present.find(last) is some(ancestor) { return Gap { message, size, ancestor } }
    missing.push(last)
    size += 1
    rest = earlier
  }

  Gap { message, size, ancestor: no_node }
}

// Sets the parent of each message in a batch whose parent is present, and returns the other ones.
fn find_parents(batch: [Message], first: Int, present: IdTable, edit parents: [Node]) -> Gaps {
  from batch

  last_references = List.filled_by(batch.size, i => {
    if batch.get(i + lookahead) is some(later) {
      later.references.prefetch(later.references.size - 1)
    }

    split_last_reference(batch[i].references).1
  })

  var gaps = List<Gap>(), missing = List<[u8]>()
  for i, parent in present.find_all(last_references) {
    if parent is some(node) {
      parents[i] = node
    } else if not batch[i].references.is_empty() {
      gaps.push(measure_gap(Node(first + i), batch[i].references, present, edit missing))
    }
  }

  Gaps { gaps, missing }
}

// Bridges each gap with placeholders. If messages disagree about a placeholder's parent, the first
// one wins, so this goes in order. The lookups, which cost far more, are done on all cores first.
fn add_placeholders(edit links: Links, gaps: [Gap], missing: [[u8]], tuning: Tuning) {
  from missing

  mentions = IdTable(missing, tuning)
  first_mentions = parallel.map(missing, id => mentions.find(id) else panic("it was just added"))

  var placeholders = List.filled(missing.size, no_node), gap_start = 0
  for gap in gaps {
    var child = gap.message
    for mention in first_mentions[gap_start..gap_start + gap.size] {
      if links.parents[child] != no_node { break }
      if placeholders[mention] == no_node {
        placeholders[mention] = Node(links.ids.size)
        links.ids.push(missing[mention])
        links.parents.push(no_node)
      }

      links.parents[child] = placeholders[mention]
      child = placeholders[mention]
    }

    if links.parents[child] == no_node { links.parents[child] = gap.ancestor }
    gap_start += gap.size
  }
}

pub fn resolve(messages: [Message], tuning: Tuning) -> Links {
  from messages

  if messages.size >= no_node { fail LinkError.too_many_ids }
  ids = parallel.map(messages, message => message.id)
  present = IdTable(ids, tuning)
  if present.first_repeat() is some(repeat) { fail LinkError.repeated_id(repeat) }

  size = tuning.batch_size
  var parents = List.filled(messages.size, no_node)
  var found = List.filled(messages.size.ceil_div(size), Gaps { gaps: [], missing: [] })
  parallel.each_index(found.size, k => {
    batch = messages.chunk_up_to(k, size)
    found[k] = find_parents(batch, k * size, present, edit parents.chunk_up_to(k, size))
  })

  missing = found.flat_map(batch => batch.missing)
  if messages.size + missing.size >= no_node { fail LinkError.too_many_ids }

  var links = Links { ids, parents }
  add_placeholders(edit links, found.flat_map(batch => batch.gaps), missing, tuning)
  links
}
