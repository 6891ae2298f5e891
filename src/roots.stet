// Finds each node's root by pointer jumping. In each round every node adopts its ancestor's
// ancestor, so a chain of a million replies takes 20 rounds, each of which runs on all cores.
import parallel
import ./collection { Node, no_node }
import ./loops { lowest_in_loops }
import ./node_set { NodeSet }
import ./tuning { Tuning, lookahead }

// A node that hasn't reached a root yet.
data Jumper { node: Node, ancestor: Node }

// Sets each ancestor in a batch to its node's parent, or to itself if it has none. Returns the
// nodes that have further to go.
fn start_jumpers(
  parents: [Node],
  first: Int,
  tops: NodeSet,
  edit ancestors: [Node],
) -> List<Jumper> {
  var jumpers = List.filled(ancestors.size, Jumper { node: 0, ancestor: 0 }), count = 0
  for i in 0..ancestors.size {
    node = Node(first + i)
    ancestors[i] = [parents[node], node][Int(parents[node] == no_node)]
    jumpers[count] = Jumper { node, ancestor: ancestors[i] }
    count += Int(not tops.has(ancestors[i]))
  }

  jumpers.truncate(count)
  jumpers
}

fn jump(edit jumpers: [Jumper], ancestors: [Node]) {
  for i in 0..jumpers.size {
    if jumpers.get(i + 4 * lookahead) is some(later) { ancestors.prefetch(later.ancestor) }
    jumpers[i].ancestor = ancestors[jumpers[i].ancestor]
  }
}

// Copies a batch's jumps to its part of the shared list, and drops the nodes that have arrived.
fn publish(edit jumpers: List<Jumper>, first: Int, tops: NodeSet, edit ancestors: [Node]) {
  var count = 0
  for i in 0..jumpers.size {
    jumper = jumpers[i]
    ancestors[jumper.node - first] = jumper.ancestor
    jumpers[count] = jumper
    count += Int(not tops.has(jumper.ancestor))
  }

  jumpers.truncate(count)
}

// Gives a root to the nodes that lead into loops, which are `stuck`, in ascending order.
fn cut_loops(stuck: [Jumper], parents: [Node], tuning: Tuning, edit roots: [Node]) {
  for jumper in stuck { roots[jumper.node] = no_node }
  members = NodeSet(roots, (_, root) => root == no_node)
  lowest =
    lowest_in_loops(parallel.map(stuck, jumper => members.rank(parents[jumper.node])), tuning)
  for i, jumper in stuck { roots[jumper.node] = stuck[lowest[i]].node }
}

// A loop has no root, so its lowest-numbered node is made one.
pub fn find_roots(parents: [Node], tuning: Tuning) -> List<Node> {
  size = tuning.batch_size
  tops = NodeSet(parents, (_, parent) => parent == no_node)
  var ancestors = List.filled(parents.size, Node(0))
  var batches = List.filled(parents.size.ceil_div(size), List<Jumper>())
  parallel.each_index(batches.size, k => {
    batches[k] = start_jumpers(parents, k * size, tops, edit ancestors.chunk_up_to(k, size))
  })

  // While any node is on its way to a root, the nearest of them arrives in each round.
  var left = batches.sum(batch => batch.size)
  while left > 0 {
    // All reading ends before any writing starts, so no thread's timing can change a round.
    batches.parallel_each((_, edit batch) => jump(edit batch, ancestors))
    parallel.each_index(batches.size, k => {
      publish(edit batches[k], k * size, tops, edit ancestors.chunk_up_to(k, size))
    })

    before = left
    left = batches.sum(batch => batch.size)
    if left == before {
      cut_loops(batches.flatten(), parents, tuning, edit ancestors)
      break
    }
  }

  ancestors
}
