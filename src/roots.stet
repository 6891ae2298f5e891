// Finds each node's root by pointer jumping. In each round every node adopts its ancestor's
// ancestor, so a chain of a million replies takes 20 rounds, each of which runs on all cores.
import parallel
import ./climbing { Steps, are_nodes, are_roots, climb, is_root_of, is_top }
import ./collection { Node, no_node }
import ./loops { lowest_in_loops }
import ./node_set { NodeSet }
import ./tuning { Tuning, lookahead }

part proofs/roots

// A node that hasn't reached a root yet.
data Jumper { node: Node, ancestor: Node }

// Sets each ancestor in a batch to its node's parent, or to itself if it has none. Returns the
// nodes that have further to go.
fn start_jumpers(
  parents: [Node],
  first: Int,
  tops: NodeSet,
  edit ancestors: [Node],
) -> List<Jumper> {
  proved require are_nodes(parents)
    and are_tops(tops, parents)
    and 0 <= first <= parents.size - ancestors.size
  claim never panics
  claim every i, ancestor in ancestors { ancestor == climb(parents, first + i, 1) }
  claim are_jumpers(result, parents, first, first + ancestors.size, 1, 1)

  var jumpers = List.filled(ancestors.size, Jumper { node: 0, ancestor: 0 }), count = 0
  for i in 0..ancestors.size {
    invariant are_jumpers(jumpers[..count], parents, first, first + i, 1, 1)

    node = Node(first + i)
    ancestors[i] = [parents[node], node][Int(parents[node] == no_node)]
    jumpers[count] = Jumper { node, ancestor: ancestors[i] }
    count += Int(not tops.has(ancestors[i]))
  }

  jumpers.truncate(count)
  jumpers
}

fn jump(edit jumpers: [Jumper], ancestors: [Node]) {
  proved require every jumper in jumpers { jumper.ancestor < ancestors.size }
  claim never panics
  claim has_jumped(old jumpers, jumpers, ancestors)

  for i in 0..jumpers.size {
    if jumpers.get(i + 4 * lookahead) is some(later) { ancestors.prefetch(later.ancestor) }
    jumpers[i].ancestor = ancestors[jumpers[i].ancestor]
  }
}

// Copies a batch's jumps to its part of the shared list, and drops the nodes that have arrived.
fn publish(edit jumpers: List<Jumper>, first: Int, tops: NodeSet, edit ancestors: [Node]) {
  proved require first >= 0 and every jumper in jumpers {
    first <= jumper.node < first + ancestors.size and jumper.ancestor < tops.room()
  }

  claim never panics
  claim jumpers == still_jumping(old jumpers, tops)
  claim every i, ancestor in ancestors {
    is_published(old jumpers, first + i, (old ancestors)[i], ancestor)
  }

  var count = 0
  for i in 0..jumpers.size {
    jumper = jumpers[i]
    ancestors[jumper.node - first] = jumper.ancestor
    jumpers[count] = jumper
    count += Int(not tops.has(jumper.ancestor))
  }

  jumpers.truncate(count)
}

// Gives a root to the nodes that lead into loops, which are `stuck`, in ascending order.
fn cut_loops(stuck: [Jumper], parents: [Node], tuning: Tuning, edit roots: [Node]) {
  proved require are_nodes(parents)
    and roots.size == parents.size
    and are_stuck(nodes_of(stuck), parents)
  proved require every node, root in roots {
    root != no_node and (nodes_of(stuck).has(node) or is_root_of(parents, node, root))
  }

  claim are_roots(parents, roots)
  claim never panics
  claim terminates

  spec nodes = nodes_of(stuck)
  for i, jumper in stuck {
    invariant every node, root in roots {
      root == if nodes[..i].has(node) { no_node } else { (old roots)[node] }
    }

    roots[jumper.node] = no_node
  }

  members = NodeSet(roots, (_, root) => root == no_node)
  proof same_members_sorted(members.list(), nodes, (a, b) => a < b)
  prove every i, jumper in stuck {
    jumper.node == nodes[i] and jumper.node < parents.size and nodes.has(parents[jumper.node])
  }

  ranks = parallel.filled_by(stuck.size, i => members.rank(parents[stuck[i].node]))
  proof pigeonhole_in_range(nodes, node => node, 0, parents.size)
  prove is_renumbered(parents, nodes, ranks)
  lowest = lowest_in_loops(ranks, tuning)
  for i, jumper in stuck {
    invariant every node, root in roots { nodes[i..].has(node) or is_root_of(parents, node, root) }

    proof root_is_renumbered(parents, nodes, ranks, i, lowest[i])
    roots[jumper.node] = stuck[lowest[i]].node
  }
}

// A loop has no root, so its lowest-numbered node is made one.
pub fn find_roots(parents: [Node], tuning: Tuning) -> List<Node> {
  proved require are_nodes(parents)
  claim are_roots(parents, result)
  claim never panics
  claim terminates

  size = tuning.batch_size
  tops = NodeSet(parents, (_, parent) => parent == no_node)
  var ancestors = List.filled(parents.size, Node(0))
  var batches = List.filled(parents.size.ceil_div(size), List<Jumper>())
  spec bounds = range_list(0, batches.size + 1).map(k => min(k * size, parents.size))
  prove are_bounds(bounds, batches.size, parents.size)
  parallel.each_index(batches.size, k => {
    invariant ancestors.size == parents.size and batches.size == bounds.size - 1
    invariant every done in 0..k {
      are_jumpers(batches[done], parents, bounds[done], bounds[done + 1], 1, 1)
    }

    invariant every node in 0..bounds[k] { ancestors[node] == climb(parents, node, 1) }

    prove bounds[k] == k * size and bounds[k + 1] == min(k * size + size, parents.size)
    batches[k] = start_jumpers(parents, k * size, tops, edit ancestors.chunk_up_to(k, size))
  })

  // While any node is on its way to a root, the nearest of them arrives in each round.
  prove every k, batch in batches { batch.size <= bounds[k + 1] - bounds[k] } by {
    jumpers_are_few(batch, parents, bounds[k], bounds[k + 1], 1)
  }

  proof batches_are_small(batches, bounds)
  var left = batches.sum(batch => batch.size)
  spec var length = 1
  while left > 0 {
    decreases left
    invariant length >= 1 and left == batches.sum(batch => batch.size)
    invariant are_climbs(ancestors, parents, length)
      and are_batches(batches, bounds, parents, length, length)

    // All reading ends before any writing starts, so no thread's timing can change a round.
    spec (waiting, earlier) = (batches, ancestors)
    prove every batch in batches {
      every jumper in batch { jumper.ancestor < ancestors.size }
    }

    batches.parallel_each((k, edit batch) => {
      invariant batches.size == waiting.size
      invariant every at, other in batches {
        if at < k { has_jumped(waiting[at], other, ancestors) } else { other == waiting[at] }
      }

      jump(edit batch, ancestors)
    })

    spec jumped = batches
    prove every k, batch in jumped {
      are_jumpers(batch, parents, bounds[k], bounds[k + 1], length, 2 * length)
    } by {
      jumps_are_doubled(waiting[k], batch, earlier, parents, bounds[k], bounds[k + 1], length)
    }

    parallel.each_index(batches.size, k => {
      invariant ancestors.size == parents.size and batches.size == jumped.size
      invariant every at, batch in batches {
        batch == if at < k { still_jumping(jumped[at], tops) } else { jumped[at] }
      }

      invariant every node, ancestor in ancestors {
        ancestor == climb(parents, node, if node < bounds[k] { 2 * length } else { length })
      }

      prove bounds[k] == k * size and bounds[k + 1] == min(k * size + size, parents.size)
      proof published_are_doubled(jumped[k], parents, bounds[k], bounds[k + 1], length)
      publish(edit batches[k], k * size, tops, edit ancestors.chunk_up_to(k, size))
    })

    prove every k, batch in batches {
      are_jumpers(batch, parents, bounds[k], bounds[k + 1], 2 * length, 2 * length)
    } by {
      arrivals_are_dropped(jumped[k], tops, parents, bounds[k], bounds[k + 1], length)
    }

    prove every k, batch in batches { batch.size <= waiting[k].size }
    proof no_batch_shrinks(waiting, batches)
    prove every k, batch in batches { batch.size <= bounds[k + 1] - bounds[k] } by {
      jumpers_are_few(batch, parents, bounds[k], bounds[k + 1], 2 * length)
    }

    proof batches_are_small(batches, bounds)
    before = left
    left = batches.sum(batch => batch.size)
    if left == before {
      prove every k, batch in batches { batch == jumped[k] }
      proof batches_are_joined(batches, bounds, parents, length, 2 * length)
      proof batches_are_joined(batches, bounds, parents, 2 * length, 2 * length)
      proof none_will_arrive(batches.flat_map(batch => batch), parents, length)
      proof arrivals_are_roots(ancestors, parents, 2 * length)
      cut_loops(batches.flatten(), parents, tuning, edit ancestors)
      return ancestors
    }

    spec length *= 2
  }

  proof batches_are_joined(batches, bounds, parents, length, length)
  proof arrivals_are_roots(ancestors, parents, length)
  prove every batch in batches { batch.size == 0 }
  prove batches.flat_map(batch => batch).size == 0
  ancestors
}
