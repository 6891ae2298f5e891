// Finds where to cut each loop, by pointer jumping that also tracks the lowest node on the way.
import parallel
import ./collection { Node }
import ./tuning { Tuning, lookahead }

// A jump from a node to an ancestor, and the lowest node on the way, not counting where it lands.
data Jump { ancestor: Node, lowest: Node }

// A node that's still jumping. It has arrived once its ancestor jumps to itself, since that
// ancestor's jump has then been all the way around its loop.
data Jumper { node: Node, jump: Jump, has_arrived: Bool }

fn double_jumps(edit jumpers: [Jumper], jumps: [Jump]) {
  for i in 0..jumpers.size {
    if jumpers.get(i + 4 * lookahead) is some(later) { jumps.prefetch(later.jump.ancestor) }
    edit jumper = jumpers[i]
    next = jumps[jumper.jump.ancestor]
    jumper.has_arrived = next.ancestor == jumper.jump.ancestor
    jumper.jump = Jump { ancestor: next.ancestor, lowest: min(jumper.jump.lowest, next.lowest) }
  }
}

// Copies a batch's jumps to its part of the shared list, and drops the nodes that have arrived.
fn publish_jumps(edit jumpers: List<Jumper>, edit jumps: [Jump], first: Int) {
  for jumper in jumpers { jumps[jumper.node - first] = jumper.jump }
  jumpers.retain(jumper => not jumper.has_arrived)
}

// Every node here has a parent, and so leads into a loop. Returns the lowest node in each one's.
pub fn lowest_in_loops(parents: [Node], tuning: Tuning) -> List<Node> {
  var jumps =
    parallel.filled_by(parents.size, node => Jump { ancestor: parents[node], lowest: Node(node) })

  size = tuning.batch_size
  var batches = parallel.filled_by(parents.size.ceil_div(size), k => {
    own = jumps.chunk_up_to(k, size)
    List.filled_by(own.size, i => Jumper {
      node: Node(k * size + i),
      jump: own[i],
      has_arrived: false,
    })
  })

  // In most loops a jump never lands where it started. But one that's as long as there are nodes
  // ends in its loop, and a jump from there passes the whole loop.
  var length = 1
  while length < parents.size and batches.any(batch => not batch.is_empty()) {
    // All reading ends before any writing starts, so no thread's timing can change a round.
    batches.parallel_each((_, edit batch) => double_jumps(edit batch, jumps))
    parallel.each_index(batches.size, k => {
      publish_jumps(edit batches[k], edit jumps.chunk_up_to(k, size), k * size)
    })

    length *= 2
  }

  parallel.map(jumps, jump => jumps[jump.ancestor].lowest)
}
