// Shows that each batch gets all the nodes and roots of its conversations, and no others.
part of forest

spec fn batches_of(labels: [u32], batches: [u32]) -> List<Int> {
  labels.map(label => Int(batches.get(label) else 0))
}

spec fn offsets_of(members: [Member], first: Int) -> List<Int> {
  members.map(member => member.node - first)
}

// `keys` has the batch of each node from `first` on.
spec fn is_part(part: Part, parents: [Node], first: Int, keys: [Int], batch_count: Int) -> Bool {
  part.bounds.size == batch_count + 1
    and (every member in part.members { parents.get(member.node) == member.parent })
    and every batch in 0..batch_count {
      (start, end) = (part.bounds[batch], part.bounds[batch + 1])
      start <= end <= part.members.size
        and is_group(offsets_of(part.members, first)[start..end], keys, batch)
    }
}

spec fn Part.members_of(self, batch: Int) -> [Member] {
  @members.slice(@bounds.get(batch) else 0, @bounds.get(batch + 1) else 0) else []
}

spec fn members_in(parts: [Part], batch: Int) -> List<Member> {
  parts.flat_map(part => part.members_of(batch))
}

// Whether these are just a batch's nodes before `end`, in order and with their parents.
spec fn are_members(
  members: [Member],
  parents: [Node],
  node_batches: [Int],
  batch: Int,
  end: Int,
) -> Bool {
  (every member in members {
    member.node < end
      and node_batches.get(member.node) == batch
      and parents.get(member.node) == member.parent
  })
    and (every later, member in members {
      every at in 0..later { members[at].node < member.node }
    })
    and every node in 0..end {
      node_batches.get(node) != batch or any member in members { member.node == node }
    }
}

proof fn parts_are_joined(
  parts: [Part],
  bounds: [Int],
  parents: [Node],
  node_batches: [Int],
  batch: Int,
  batch_count: Int,
) {
  require bounds.size == parts.size + 1, bounds[0] == 0, 0 <= batch < batch_count
  require every k, part in parts {
    0 <= bounds[k] <= bounds[k + 1] <= node_batches.size
      and is_part(part, parents, bounds[k], node_batches[bounds[k]..bounds[k + 1]], batch_count)
  }

  claim are_members(members_in(parts, batch), parents, node_batches, batch, bounds[parts.size])

  if parts.size > 0 {
    last = parts.size - 1
    (part, first, end) = (parts[last], bounds[last], bounds[last + 1])
    own = part.members_of(batch)
    group = offsets_of(part.members, first)[part.bounds[batch]..part.bounds[batch + 1]]
    parts_are_joined(parts[..last], bounds[..last + 1], parents, node_batches, batch, batch_count)
    prove is_group(group, node_batches[first..end], batch)
    prove group.size == own.size and every i, member in own { group[i] == member.node - first }

    prove members_in(parts, batch) == members_in(parts[..last], batch) + own
  }
}

// Whether it has each label once.
spec fn is_order(order: [u32], label_count: Int) -> Bool {
  order.size == label_count
    and order.all_distinct(label => label)
    and (every label in order { label < label_count })
    and every label in 0..label_count {
      any other in order { other == label }
    }
}

spec fn are_ascending(firsts: [Int]) -> Bool {
  firsts.size > 0 and firsts[0] == 0 and every later, first in firsts {
    every k in 0..later { firsts[k] <= first }
  }
}

// Whether each batch's stretch of `roots` has just the roots that are in it, once each.
spec fn are_batched_roots(
  roots: [Node],
  firsts: [Int],
  node_roots: [Node],
  node_batches: [Int],
) -> Bool {
  roots.all_distinct(root => root)
    and (every root in roots { node_roots.get(root) == root })
    and every node, root in node_roots {
      if root == node {
        batch = node_batches.get(node) else 0
        any at in (firsts.get(batch) else 0)..(firsts.get(batch + 1) else 0) {
          roots.get(at) == root
        }
      }
    }
}

proof fn roots_are_batched(
  node_roots: [Node],
  labeled: [Int],
  labels: [u32],
  order: [u32],
  batches: [u32],
  firsts: [Int],
  roots: [Node],
) {
  require labels.size == node_roots.size,
    is_order(order, labeled.size),
    batches.size == order.size,
    roots.size == order.size
  require every label, root in labeled {
    0 <= root < labels.size and labels[root] == label and node_roots[root] == root
  }

  require every node, label in labels { labeled.get(label) == Int(node_roots[node]) }
  require every number, label in order {
    roots[number] == labeled[label]
      and batches[label] < firsts.size - 1
      and firsts[batches[label]] <= number < firsts[batches[label] + 1]
  }

  claim are_batched_roots(roots, firsts, node_roots, batches_of(labels, batches))
  claim every node, batch in batches_of(labels, batches) {
    0 <= batch < firsts.size - 1 and batches_of(labels, batches).get(node_roots[node]) == batch
  }

  prove every node, label in labels {
    batch = batches[label]
    batch < firsts.size - 1
      and any at in firsts[batch]..firsts[batch + 1] { roots.get(at) == node_roots[node] }
  }
}
