// Finds each message's parent, and makes placeholders for the parents that are missing.
import parallel
import ./collection { Collection, Node, no_node }
import ./id_table { Batch, IdTable, Repeat, hashes_in }
import ./lines { is_blank }
import ./tuning { Tuning, lookahead }
import ./wide

part proofs/links

const group_size = 64

pub type LinkError = repeated_id(Repeat) | too_many_ids

// The messages that are present, by identifier.
type Present { collection: read Collection, index: IdTable, tuning: Tuning }

fn Present.find(self, id: [u8]) -> Node? {
  claim if result is some(node) { @collection.has_id(node, id) }

  @index.start(@tuning.hash(id)).finish(node => @collection.has_id(node, id))
}

// Sets `found` to what `find` returns for each identifier, or else to `no_node`. A lookup waits for
// memory three times: for the bucket, the record's address and its bytes. This takes each step for
// all the identifiers, so those waits overlap.
simd fn Present.find_group(self, ids: [[u8]], edit found: [Node]) {
  require found.size == ids.size, ids.size <= group_size
  claim every i in 0..ids.size { found[i] == no_node or @collection.has_id(found[i], ids[i]) }

  var lookups = [@index.start(0); group_size]
  for i, id in ids { lookups[i] = @index.start(@tuning.hash(id)) }
  for i in 0..ids.size {
    found[i] = lookups[i].finish(_ => true) else no_node
    @collection.prefetch_address(found[i])
  }

  for i, id in ids {
    if found[i] == no_node { continue }
    bytes = @collection.bytes_from(found[i])
    bytes.prefetch(0)
    bytes.prefetch(id.size)
  }

  for i, id in ids {
    if found[i] != no_node and not @collection.has_id(found[i], id) {
      found[i] = @find(id) else no_node
    }
  }
}

fn Present.find_all(self, ids: [[u8]]) -> List<Node> {
  var found = List.filled(ids.size, no_node)
  for k in 0..ids.size.ceil_div(group_size) {
    @find_group(ids.chunk_up_to(k, group_size), edit found.chunk_up_to(k, group_size))
  }

  found
}

// A message whose last `size` references are missing. `ancestor` is the one before those.
data Gap { message: Node, size: Size, ancestor: Node }

// Gaps in input order. `missing` has the identifiers of each in turn, nearest first, a line each.
data Gaps { gaps: List<Gap> = [], missing: List<u8> = [] }

// A message whose parent is missing.
data Orphan { message: Node, references: [u8] }

// Goes back through each orphan's references until one is present.
fn measure_gaps(orphans: [Orphan], present: Present) -> Gaps {
  var ids = List<[u8]>(), bounds: List<Int> = [0]
  for orphan in orphans {
    for id in orphan.references.words() { ids.push(id) }
    bounds.push(ids.size)
  }

  nodes = present.find_all(ids)
  var found = Gaps {}
  for k, orphan in orphans {
    var gap = Gap { message: orphan.message, size: 0, ancestor: no_node }
    for at in reverse bounds[k]..bounds[k + 1] {
      gap.ancestor = nodes[at]
      if gap.ancestor != no_node { break }
      found.missing.extend(ids[at])
      found.missing.push('\n')
      gap.size += 1
    }

    found.gaps.push(gap)
  }

  found
}

// Returns where the last reference starts, in the line from `start` to `end`.
inline fn last_reference(text: [u8], start: Int, end: Int) -> Int {
  if end >= 64 {
    separators = wide.mask64(text, end - 64, byte => byte <= ' ')
    if separators != 0 { return end - separators.leading_zeros() }
  }

  var at = end
  while at > start and not is_blank(text[at - 1]) { at -= 1 }
  at
}

// Sets the parent of each message in a run whose parent is present, and returns the other ones.
// `references` has a line for each message, and a margin.
simd fn find_parents(references: [u8], first: Int, present: Present, edit parents: [Node]) -> Gaps {
  var orphans = List<Orphan>(), at = 0
  var lines = [references[..0]; group_size], last_ids = [references[..0]; group_size]
  for start in 0..parents.size by group_size {
    edit group = parents[start..].first_items(group_size)
    for i in 0..group.size {
      references.prefetch(at + 1024)
      references.prefetch(at + 1088)
      end = wide.find_far(references, at, byte => byte == '\n')
      lines[i] = references[at..end]
      last_ids[i] = references[last_reference(references, at, end)..end]
      at = end + 1
    }

    present.find_group(last_ids[..group.size], edit group)
    for i in 0..group.size {
      if (group[i] == no_node) & (lines[i].size > 0) {
        orphans.push(Orphan { message: Node(first + start + i), references: lines[i] })
      }
    }
  }

  measure_gaps(orphans, present)
}

// Returns where each identifier first appears in the list.
fn first_mentions(ids: [[u8]], tuning: Tuning) -> List<u32> {
  require ids.size <= no_node
  claim result.size == ids.size
  claim every at in 0..ids.size { ids.find(ids[at]) == Int(result[at]) }

  hashes = parallel.map(ids, id => tuning.hash(id))
  chunks = hashes.chunks(tuning.batch_size).list()
  batches = parallel.map(chunks, batch => Batch(batch))
  proof chunks_are_whole(batches, chunks)
  prove hashes_in(batches) == hashes
  index = IdTable(batches, proof_only(ids), (first, second) => ids[first] == ids[second])
  parallel.filled_by(ids.size, at => {
    index.start(hashes[at]).finish(first => ids[first] == ids[at]) else panic("it was just added")
  })
}

// Bridges each gap with placeholders, and returns their identifiers. If messages disagree about a
// placeholder's parent, the first one wins, so this goes in order. The lookups, which cost far
// more, are done on all cores first.
fn bridge_gaps(
  edit parents: List<Node>,
  gaps: [Gap],
  missing: [[u8]],
  tuning: Tuning,
) -> List<[u8]> {
  from missing

  mentions = first_mentions(missing, tuning)
  var ids = List<[u8]>(), placeholders = List.filled(missing.size, no_node), gap_start = 0
  for k, gap in gaps {
    if gaps.get(k + lookahead) is some(later) { parents.prefetch(later.message) }
    var child = gap.message
    for mention in mentions[gap_start..gap_start + gap.size] {
      if parents[child] != no_node { break }
      if placeholders[mention] == no_node {
        placeholders[mention] = Node(parents.size)
        ids.push(missing[mention])
        parents.push(no_node)
      }

      parents[child] = placeholders[mention]
      child = placeholders[mention]
    }

    if parents[child] == no_node { parents[child] = gap.ancestor }
    gap_start += gap.size
  }

  ids
}

// Adds the placeholders to the collection, and returns each node's parent, which may be `no_node`.
// The parents can form loops.
pub fn resolve(edit collection: Collection, tuning: Tuning) -> List<Node> {
  if collection.message_count >= no_node { fail LinkError.too_many_ids }
  index = IdTable(
    collection.take_id_batches(),
    proof_only(collection.ids()),
    (first, second) => collection.id(first) == collection.id(second),
  )
  if index.first_repeat is some(repeat) { fail LinkError.repeated_id(repeat) }

  references = collection.take_references()
  present = Present { collection, index, tuning }
  var parents = List.filled(collection.message_count, Node(0))
  runs = collection.runs()
  var firsts: List<Int> = [0]
  for k, (_, run) in runs { firsts.push(firsts[k] + run.count) }
  found = parallel.map_parts(edit parents, firsts, (k, edit part) => {
    (segment, run) = runs[k]
    find_parents(references[segment].bytes[run.references_start..], firsts[k], present, edit part)
  })

  missing = parallel.map(found, run => run.missing.lines()).flatten()
  if parents.size + missing.size >= no_node { fail LinkError.too_many_ids }
  ids = bridge_gaps(edit parents, found.flat_map(run => run.gaps), missing, tuning)
  collection.add_placeholders(ids, tuning)
  parents
}
