// Puts the conversations in order, and groups them into batches that each fit in a core's cache.
// The nodes are sorted by batch in passes that go through memory in order.
import parallel
import ./climbing { are_nodes, are_roots, depth_of, is_in_tree }
import ./collection { Node }
import ./counting { cursor_of, is_group, place_of, start_of }
import ./layout { Member, Row, are_nested, is_in_place, lay_out }
import ./node_set { NodeSet }
import ./tuning { Tuning }

part proofs/forest

// The nodes are sorted in at most this many parts, side by side.
const most_parts = 32

// Batches only have to be of roughly one size, so conversations are measured by a sample.
const sample_step = 7

// A run of nodes, grouped by batch and otherwise in order.
data Part { members: List<Member>, bounds: List<u32> }

// `labels` says which conversation each node is in, and `batches` which batch each of those is in.
fn Part.new(parents: [Node], first: Int, labels: [u32], batches: [u32], batch_count: Size) -> Part {
  claim is_part(result, parents, first, batches_of(labels, batches), batch_count)

  own_batches = labels.map(label => batches[label])
  spec keys = batches_of(labels, batches)
  prove keys.size == own_batches.size and every i, batch in own_batches { keys[i] == batch }
  var bounds = List.filled(batch_count + 1, u32(0))
  for batch in own_batches { bounds[batch] += 1 }

  for batch in 0..batch_count {
    invariant every done in 0..=batch { bounds[done] == start_of(keys, done + 1) }
    invariant every left in batch + 1..=batch_count {
      bounds[left] == keys.count(key => key == left)
    }

    bounds[batch + 1] += bounds[batch]
  }

  // Each batch is filled from its end, which leaves its bound at its start.
  var members = List.filled(labels.size, Member { node: 0, parent: 0 })
  for i, batch in reverse own_batches {
    invariant bounds.size == batch_count + 1 and members.size == keys.size
    invariant every other, bound in bounds { bound == cursor_of(keys, other, i) }
    invariant every done in i..keys.size {
      members.get(place_of(keys, done)) is some(member)
        and member.node == first + done
        and parents.get(member.node) == member.parent
    }

    proof counting.places_differ(keys, i)
    bounds[batch] -= 1
    members[bounds[batch]] = Member { node: Node(first + i), parent: parents[first + i] }
  }

  proof counting.places_are_filled(keys)
  prove every batch in 0..batch_count {
    bounds[batch] <= bounds[batch + 1] <= members.size
      and is_group(offsets_of(members, first)[bounds[batch]..bounds[batch + 1]], keys, batch)
  } by {
    counting.sort_makes_group(offsets_of(members, first), keys, batch)
  }

  Part { members, bounds }
}

// `roots` has each conversation's, in the order of their first messages. `firsts` has where each
// batch starts in it, and where the last one ends.
pub type Forest {
  roots: List<Node>,
  pub readonly firsts: List<Int>,
  parts: List<Part>,
  pub readonly parents: ProofOnly<List<Node>>,  // These three have an item for each node.
  pub readonly node_roots: ProofOnly<List<Node>>,
  pub readonly node_batches: ProofOnly<List<Int>>,
}
  claim are_nodes(@parents)
    and @node_roots.size == @parents.size
    and @node_batches.size == @parents.size
  claim every node in 0..@parents.size { is_in_tree(@parents, @node_roots, node) }
  // Every node is in one batch, along with the rest of its conversation.
  claim every node, batch in @node_batches {
    0 <= batch < @firsts.size - 1
      and @node_roots.get(node) is some(root)
      and @node_batches.get(root) == batch
  }
  claim are_batched_roots(@roots, @firsts, @node_roots, @node_batches)
  claim every batch in 0..@firsts.size - 1 {
    are_members(members_in(@parts, batch), @parents, @node_batches, batch, @parents.size)
  }

pub fn Forest.batch_count(self) -> Int { @firsts.size - 1 }
pub fn Forest.conversation_count(self) -> Int { @roots.size }

// Rule 3: each node in a batch has exactly one row, and no other node has any. That row is a root's
// or is under its parent's.
pub spec fn Forest.are_rows_of(self, batch: Int, rows: [Row]) -> Bool {
  are_nested(rows)
    and rows.all_distinct(row => row.node)
    and (every node, own in @node_batches {
      own != batch or any row in rows { row.node == node }
    })
    and every at, row in rows {
      @node_batches.get(row.node) == batch
        and is_in_place(rows, at, @parents[row.node], @node_roots[row.node] == row.node)
    }
}

pub fn Forest.rows(self, batch: Int) -> List<Row> {
  require 0 <= batch < @batch_count()
  claim @are_rows_of(batch, result)

  var members = List<Member>()
  members.reserve(@parts.sum(part => Int(part.bounds[batch + 1] - part.bounds[batch])))
  for k, part in @parts {
    invariant members == members_in(@parts[..k], batch)

    members.extend(part.members[part.bounds[batch]..part.bounds[batch + 1]])
  }

  prove are_members(members, @parents, @node_batches, batch, @parents.size)
  root_nodes = @roots[@firsts[batch]..@firsts[batch + 1]]
  spec depths =
    range_list(0, @parents.size).map(node => depth_of(@parents, node, @node_roots.get(node) else 0))

  lay_out(members, root_nodes, proof_only(depths))
}

// Returns each label once, in the order that they first appear.
fn first_appearances(labels: [u32], label_count: Int) -> List<u32> {
  claim if every label in 0..label_count {
    any other in labels { other == label }
  } {
    is_order(result, label_count)
  }

  var order = List.filled(label_count + 1, u32(0))
  var is_seen = List.filled(label_count, false)
  var count = 0
  for label in labels {
    invariant order.size == label_count + 1
      and is_seen.size == label_count
      and count == is_seen.count(seen => seen)
    invariant every turn in 0..count {
      is_seen.get(order[turn]) == true
        and every earlier in 0..turn { order[earlier] != order[turn] }
    }

    order[count] = label
    count += Int(not is_seen[label])
    is_seen[label] = true
  }

  order.truncate(label_count)
  proof if every seen in is_seen { seen } {
    pigeonhole_in_range(order, label => Int(label), 0, label_count)
  }

  order
}

// Returns how often each label appears in a sample of one in `sample_step`.
fn sample(labels: [u32], label_count: Int) -> List<u32> {
  var counts = List.filled(label_count, u32(0))
  for at in 0..labels.size by sample_step { counts[labels[at]] += 1 }
  counts
}

pub fn Forest.new(parents: [Node], take roots: List<Node>, tuning: Tuning) -> Forest {
  proved require are_nodes(parents) and are_roots(parents, roots)
  claim result.parents == parents and result.node_roots == old roots

  spec node_roots = roots
  prove every node in 0..parents.size { is_in_tree(parents, node_roots, node) } by {
    climbing.roots_make_trees(parents, node_roots, node)
  }

  // A conversation's label is its root's rank, so that a table of them is small.
  distinct = NodeSet(roots, (node, root) => root == node)
  prove every node, root in node_roots { distinct.list().has(root) } by {
    prove is_in_tree(parents, node_roots, node)
  }

  var labels = take roots
  labels.parallel_chunks(tuning.batch_size, (first, edit part) => {
    invariant every node, label in labels {
      if node < first {
        distinct.list().get(label) == Int(node_roots[node])
      } else {
        label == node_roots[node]
      }
    }

    for i in 0..part.size {
      invariant every at, label in part {
        if at < i {
          distinct.list().get(label) == Int(node_roots[first + at])
        } else {
          label == node_roots[first + at]
        }
      }

      part[i] = distinct.rank(part[i])
    }
  })

  prove every label, root in distinct.list() { labels[root] == label }
  (order, (sampled, labeled_roots)) = parallel.both_complete(
    () => first_appearances(labels, distinct.size),
    () => (sample(labels, distinct.size), distinct.members()),
  )
  prove is_order(order, distinct.size)
  var batches = List.filled(order.size, u32(0)), firsts: List<Int> = [0], size = 0
  for number, label in order {
    invariant batches.size == order.size
      and are_ascending(firsts)
      and firsts[firsts.size - 1] <= number
    invariant number < order.size or firsts[firsts.size - 1] == number
    invariant every done in 0..number {
      batch = batches[order[done]]
      batch < firsts.size
        and firsts[batch] <= done
        and (batch == firsts.size - 1 or done < firsts[batch + 1])
    }

    batches[label] = u32(firsts.size - 1)
    size += 1 + Int(sampled[label]) * sample_step
    if size >= tuning.batch_size or number == order.size - 1 {
      firsts.push(number + 1)
      size = 0
    }
  }

  part_size = max(tuning.batch_size, parents.size.ceil_div(most_parts))
  parts = parallel.filled_by(parents.size.ceil_div(part_size), k => {
    Part(parents, k * part_size, labels.chunk_up_to(k, part_size), batches, firsts.size - 1)
  })

  spec node_batches = batches_of(labels, batches)
  spec bounds = range_list(0, parts.size + 1).map(k => min(k * part_size, parents.size))
  prove bounds[0] == 0 and bounds[parts.size] == parents.size
  prove every k, part in parts {
    0 <= bounds[k] <= bounds[k + 1] <= parents.size
      and is_part(part, parents, bounds[k], node_batches[bounds[k]..bounds[k + 1]], firsts.size - 1)
  } by {
    prove bounds[k] == k * part_size
      and bounds[k + 1] == min(k * part_size + part_size, parents.size)
    prove node_batches[bounds[k]..bounds[k + 1]]
      == batches_of(labels[bounds[k]..bounds[k + 1]], batches)
  }

  prove every batch in 0..firsts.size - 1 {
    are_members(members_in(parts, batch), parents, node_batches, batch, parents.size)
  } by {
    parts_are_joined(parts, bounds, parents, node_batches, batch, firsts.size - 1)
  }

  ordered_roots = parallel.map(order, label => labeled_roots[label])
  proof roots_are_batched(
    node_roots,
    distinct.list(),
    labels,
    order,
    batches,
    firsts,
    ordered_roots,
  )
  Forest {
    roots: ordered_roots,
    firsts,
    parts,
    parents: proof_only(parents),
    node_roots: proof_only(node_roots),
    node_batches: proof_only(node_batches),
  }
}
