// Puts the conversations in order, and groups them into batches that each fit in a core's cache.
// The nodes are sorted by batch in passes that go through memory in order.
import parallel
import ./collection { Node }
import ./layout { Member, Row, lay_out }
import ./node_set { NodeSet }
import ./tuning { Tuning }

// The nodes are sorted in at most this many parts, side by side.
const most_parts = 32

// Batches only have to be of roughly one size, so conversations are measured by a sample.
const sample_step = 7

// A run of nodes, grouped by batch and otherwise in order.
data Part { members: List<Member>, bounds: List<u32> }

// `labels` says which conversation each node is in, and `batches` which batch each of those is in.
fn Part.new(parents: [Node], first: Int, labels: [u32], batches: [u32], batch_count: Int) -> Part {
  own_batches = labels.map(label => batches[label])
  var bounds = List.filled(batch_count + 1, u32(0))
  for batch in own_batches { bounds[batch] += 1 }
  for batch in 0..batch_count { bounds[batch + 1] += bounds[batch] }

  // Each batch is filled from its end, which leaves its bound at its start.
  var members = List.filled(labels.size, Member { node: 0, parent: 0 })
  for i, batch in reverse own_batches {
    bounds[batch] -= 1
    members[bounds[batch]] = Member { node: Node(first + i), parent: parents[first + i] }
  }

  Part { members, bounds }
}

// `roots` has each conversation's, in the order of their first messages. `firsts` has where each
// batch starts in it, and where the last one ends.
pub type Forest { roots: List<Node>, pub readonly firsts: List<Int>, parts: List<Part> }

pub fn Forest.batch_count(self) -> Int { @firsts.size - 1 }
pub fn Forest.conversation_count(self) -> Int { @roots.size }

pub fn Forest.rows(self, batch: Int) -> List<Row> {
  var members = List<Member>()
  members.reserve(@parts.sum(part => Int(part.bounds[batch + 1] - part.bounds[batch])))
  for part in @parts {
    members.extend(part.members[part.bounds[batch]..part.bounds[batch + 1]])
  }

  lay_out(members, @roots[@firsts[batch]..@firsts[batch + 1]])
}

// Returns each label once, in the order that they first appear.
fn first_appearances(labels: [u32], label_count: Int) -> List<u32> {
  var order = List.filled(label_count + 1, u32(0))
  var is_seen = List.filled(label_count, false)
  var count = 0
  for label in labels {
    order[count] = label
    count += Int(not is_seen[label])
    is_seen[label] = true
  }

  order.truncate(label_count)
  order
}

// Returns how often each label appears in a sample of one in `sample_step`.
fn sample(labels: [u32], label_count: Int) -> List<u32> {
  var counts = List.filled(label_count, u32(0))
  for at in 0..labels.size by sample_step { counts[labels[at]] += 1 }
  counts
}

// `roots` has to be what `find_roots` returns for `parents`.
pub fn Forest.new(parents: [Node], take roots: List<Node>, tuning: Tuning) -> Forest {
  // A conversation's label is its root's rank, so that a table of them is small.
  distinct = NodeSet(roots, (node, root) => root == node)
  var labels = take roots
  labels.parallel_chunks(tuning.batch_size, (_, edit part) => {
    for edit label in part { label = distinct.rank(label) }
  })

  (order, (sampled, labeled_roots)) = parallel.both_complete(
    () => first_appearances(labels, distinct.size),
    () => (sample(labels, distinct.size), distinct.members()),
  )
  var batches = List.filled(order.size, u32(0)), firsts: List<Int> = [0], size = 0
  for number, label in order {
    batches[label] = u32(firsts.size - 1)
    size += 1 + Int(sampled[label]) * sample_step
    if size >= tuning.batch_size or number == order.size - 1 {
      firsts.push(number + 1)
      size = 0
    }
  }

  part_size = max(tuning.batch_size, parents.size.ceil_div(most_parts))
  parts = parallel.filled_by(parents.size.ceil_div(part_size), k => {
    Part(parents, k * part_size, labels.chunk_up_to(k, part_size), batches, firsts.size - 1)
  })

  Forest { roots: parallel.map(order, label => labeled_roots[label]), firsts, parts }
}
