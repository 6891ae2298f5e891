// Shows that each round doubles every climb, and that a round with no arrivals leaves only loops.
part of roots

spec fn are_tops(tops: NodeSet, parents: [Node]) -> Bool {
  tops.room() >= parents.size
    and every node in 0..parents.size { tops.list().has(node) == is_top(parents, node) }
}

spec fn are_climbs(ancestors: [Node], parents: [Node], length: Int) -> Bool {
  ancestors.size == parents.size
    and every node, ancestor in ancestors { ancestor == climb(parents, node, length) }
}

spec fn nodes_of(jumpers: [Jumper]) -> List<Int> { jumpers.map(jumper => Int(jumper.node)) }

// Whether these are just the nodes from `start` to `end` that haven't arrived in `tried` steps, in
// order, and each has climbed `length`.
spec fn are_jumpers(
  jumpers: [Jumper],
  parents: [Node],
  start: Int,
  end: Int,
  tried: Int,
  length: Int,
) -> Bool {
  (every later, jumper in jumpers {
    every i in 0..later { jumpers[i].node < jumper.node }
  })
    and (every jumper in jumpers {
      start <= jumper.node < end
        and jumper.ancestor == climb(parents, jumper.node, length)
        and not is_top(parents, climb(parents, jumper.node, tried))
    })
    and every node in start..end {
      is_top(parents, climb(parents, node, tried)) or any jumper in jumpers { jumper.node == node }
    }
}

spec fn are_bounds(bounds: [Int], batch_count: Int, node_count: Int) -> Bool {
  0 <= batch_count == bounds.size - 1
    and bounds[0] == 0
    and bounds[batch_count] == node_count
    and every k in 0..batch_count { 0 <= bounds[k] <= bounds[k + 1] <= node_count }
}

spec fn are_batches(
  batches: [List<Jumper>],
  bounds: [Int],
  parents: [Node],
  tried: Int,
  length: Int,
) -> Bool {
  batches.size == bounds.size - 1 and every k, batch in batches {
    are_jumpers(batch, parents, bounds[k], bounds[k + 1], tried, length)
  }
}

spec fn has_jumped(before: [Jumper], after: [Jumper], ancestors: [Node]) -> Bool {
  after.size == before.size and every i, jumper in after {
    jumper.node == before[i].node and ancestors.get(before[i].ancestor) == jumper.ancestor
  }
}

spec fn still_jumping(jumpers: [Jumper], tops: NodeSet) -> List<Jumper> {
  jumpers.filter(jumper => not tops.list().has(jumper.ancestor))
}

spec fn is_published(jumpers: [Jumper], node: Int, before: Int, after: Int) -> Bool {
  (any jumper in jumpers { jumper.node == node and jumper.ancestor == after })
    or (after == before and every jumper in jumpers { jumper.node != node })
}

proof fn jumps_are_doubled(
  before: [Jumper],
  after: [Jumper],
  ancestors: [Node],
  parents: [Node],
  start: Int,
  end: Int,
  length: Int,
) {
  require length >= 1, are_climbs(ancestors, parents, length), has_jumped(before, after, ancestors)
  require are_jumpers(before, parents, start, end, length, length)
  claim are_jumpers(after, parents, start, end, length, 2 * length)

  prove every i, jumper in after { jumper.ancestor == climb(parents, jumper.node, 2 * length) } by {
    prove before[i].ancestor == climb(parents, jumper.node, length)
    climbing.climbs_add(parents, jumper.node, length, length)
  }
}

// A node that's no longer in its batch is at a top, where a longer climb ends too.
proof fn published_are_doubled(
  jumpers: [Jumper],
  parents: [Node],
  start: Int,
  end: Int,
  length: Int,
) {
  require length >= 1, are_jumpers(jumpers, parents, start, end, length, 2 * length)
  claim every node in start..end {
    (any jumper in jumpers { jumper.node == node })
      or climb(parents, node, 2 * length) == climb(parents, node, length)
  }

  prove every node in start..end {
    if is_top(parents, climb(parents, node, length)) {
      climb(parents, node, 2 * length) == climb(parents, node, length)
    }
  } by {
    climbing.top_stays(parents, node, length, 2 * length)
  }
}

proof fn arrivals_are_dropped(
  jumpers: [Jumper],
  tops: NodeSet,
  parents: [Node],
  start: Int,
  end: Int,
  length: Int,
) {
  require are_nodes(parents), are_tops(tops, parents), 0 <= start, end <= parents.size
  require length >= 1, are_jumpers(jumpers, parents, start, end, length, 2 * length)
  claim are_jumpers(still_jumping(jumpers, tops), parents, start, end, 2 * length, 2 * length)

  prove every node in start..end {
    if is_top(parents, climb(parents, node, length)) {
      is_top(parents, climb(parents, node, 2 * length))
    }
  } by {
    climbing.top_stays(parents, node, length, 2 * length)
  }
}

proof fn no_batch_shrinks(before: [List<Jumper>], after: [List<Jumper>]) {
  require before.size == after.size, every k, batch in after { batch.size <= before[k].size }
  claim after.sum(batch => batch.size) <= before.sum(batch => batch.size)
  claim if after.sum(batch => batch.size) == before.sum(batch => batch.size) {
    every k, batch in after { batch.size == before[k].size }
  }

  if after.size > 0 {
    no_batch_shrinks(before[..before.size - 1], after[..after.size - 1])
  }
}

proof fn batches_are_joined(
  batches: [List<Jumper>],
  bounds: [Int],
  parents: [Node],
  tried: Int,
  length: Int,
) {
  require are_batches(batches, bounds, parents, tried, length), bounds[0] == 0
  require every k in 0..batches.size { 0 <= bounds[k] <= bounds[k + 1] }
  claim are_jumpers(
    batches.flat_map(batch => batch),
    parents,
    0,
    bounds[batches.size],
    tried,
    length,
  )

  if batches.size > 0 {
    last = batches.size - 1
    batches_are_joined(batches[..last], bounds[..last + 1], parents, tried, length)
  }
}

proof fn arrivals_are_roots(ancestors: [Node], parents: [Node], length: Int) {
  require are_climbs(ancestors, parents, length), length >= 1
  claim every node, ancestor in ancestors {
    if is_top(parents, ancestor) { is_root_of(parents, node, ancestor) }
  }
}

// Whether these nodes are in order, and each has its parent among them.
spec fn are_stuck(nodes: [Int], parents: [Node]) -> Bool {
  nodes.strictly_sorted((a, b) => a < b) and every node in nodes {
    0 <= node < parents.size and parents[node] != no_node and nodes.has(parents[node])
  }
}

proof fn none_will_arrive(jumpers: [Jumper], parents: [Node], length: Int) {
  require are_nodes(parents), length >= 1
  require are_jumpers(jumpers, parents, 0, parents.size, length, 2 * length)
  require are_jumpers(jumpers, parents, 0, parents.size, 2 * length, 2 * length)
  claim are_stuck(nodes_of(jumpers), parents)

  prove every jumper in jumpers {
    parents[jumper.node] != no_node and nodes_of(jumpers).has(parents[jumper.node])
  } by {
    prove climb(parents, jumper.node, 0) == jumper.node
    if is_top(parents, jumper.node) { climbing.top_stays(parents, jumper.node, 0, length) }
    climbing.climbs_add(parents, jumper.node, 1, length)
  }
}

// Whether `ranks` has the parents of `nodes`, by their positions in it.
spec fn is_renumbered(parents: [Node], nodes: [Int], ranks: [Node]) -> Bool {
  ranks.size == nodes.size
    and are_nodes(ranks)
    and are_stuck(nodes, parents)
    and every i, rank in ranks { nodes.get(rank) == Int(parents[nodes[i]]) }
}

proof fn climb_is_renumbered(parents: [Node], nodes: [Int], ranks: [Node], i: Int, steps: Int) {
  require is_renumbered(parents, nodes, ranks), 0 <= i < nodes.size
  claim nodes[climb(ranks, i, steps)] == climb(parents, nodes[i], steps)
  decreases steps

  if steps > 0 { climb_is_renumbered(parents, nodes, ranks, i, steps - 1) }
}

proof fn root_is_renumbered(parents: [Node], nodes: [Int], ranks: [Node], i: Int, root: Int) {
  require is_renumbered(parents, nodes, ranks), 0 <= i < nodes.size, is_root_of(ranks, i, root)
  claim 0 <= root < nodes.size and is_root_of(parents, nodes[i], nodes[root])

  prove every steps: Steps {
    nodes[climb(ranks, i, steps.count)] == climb(parents, nodes[i], steps.count)
  } by {
    climb_is_renumbered(parents, nodes, ranks, i, steps.count)
  }
}

proof fn jumpers_are_few(jumpers: [Jumper], parents: [Node], start: Int, end: Int, length: Int) {
  require start <= end, are_jumpers(jumpers, parents, start, end, length, length)
  claim jumpers.size <= end - start

  pigeonhole_in_range(jumpers, jumper => Int(jumper.node), start, end)
}

// So adding up their sizes can't overflow.
proof fn batches_are_small(batches: [List<Jumper>], bounds: [Int]) {
  require bounds.size == batches.size + 1,
    every k, batch in batches { batch.size <= bounds[k + 1] - bounds[k] }
  claim batches.sum(batch => batch.size) <= bounds[batches.size] - bounds[0]
  claim batches.flat_map(batch => batch).size == batches.sum(batch => batch.size)

  if batches.size > 0 {
    batches_are_small(batches[..batches.size - 1], bounds[..batches.size])
  }
}
