// Finds where to cut each loop, by pointer jumping that also tracks the lowest node on the way.
import parallel
import ./climbing { Steps, are_nodes, are_roots, climb, has_lapped, is_root_of }
import ./collection { Node }
import ./tuning { Tuning, lookahead }

part proofs/loops

// A jump from a node to an ancestor, and the lowest node on the way, not counting where it lands.
data Jump { ancestor: Node, lowest: Node }

// A node that's still jumping. It has arrived once its ancestor jumps to itself, since that
// ancestor's jump has then been all the way around its loop.
data Jumper { node: Node, jump: Jump, has_arrived: Bool }

// Makes a jump of twice the length from two.
spec fn Jumper.doubled(self, jumps: [Jump]) -> Jumper {
  next = jumps.get(@jump.ancestor) else return self
  jump = Jump { ancestor: next.ancestor, lowest: min(@jump.lowest, next.lowest) }
  Jumper { node: @node, jump, has_arrived: next.ancestor == @jump.ancestor }
}

fn double_jumps(edit jumpers: [Jumper], jumps: [Jump]) {
  proved require every jumper in jumpers { jumper.jump.ancestor < jumps.size }
  claim never panics
  claim every i, jumper in jumpers { jumper == (old jumpers)[i].doubled(jumps) }

  for i in 0..jumpers.size {
    if jumpers.get(i + 4 * lookahead) is some(later) { jumps.prefetch(later.jump.ancestor) }
    edit jumper = jumpers[i]
    next = jumps[jumper.jump.ancestor]
    jumper.has_arrived = next.ancestor == jumper.jump.ancestor
    jumper.jump = Jump { ancestor: next.ancestor, lowest: min(jumper.jump.lowest, next.lowest) }
  }
}

// Copies a batch's jumps to its part of the shared list, and drops the nodes that have arrived.
fn publish_jumps(edit jumpers: List<Jumper>, edit jumps: [Jump], first: Int) {
  claim jumpers == (old jumpers).filter(jumper => not jumper.has_arrived)
  claim every i, jump in jumps { is_published(old jumpers, first + i, (old jumps)[i], jump) }

  for at, jumper in jumpers {
    invariant every i, jump in jumps {
      is_published(jumpers[..at], first + i, (old jumps)[i], jump)
    }

    jumps[jumper.node - first] = jumper.jump
  }

  jumpers.retain(jumper => not jumper.has_arrived)
}

// Every node here has a parent, and so leads into a loop. Returns the lowest node in each one's.
pub fn lowest_in_loops(parents: [Node], tuning: Tuning) -> List<Node> {
  proved require are_nodes(parents) and every parent in parents { parent < parents.size }
  claim are_roots(parents, result)
  claim never panics
  claim terminates

  var jumps =
    parallel.filled_by(parents.size, node => Jump { ancestor: parents[node], lowest: Node(node) })

  prove every node, jump in jumps { has_jumped(parents, node, jump, 1) } by {
    first_jump(parents, node, jump)
  }

  size = tuning.batch_size
  var batches = parallel.filled_by(parents.size.ceil_div(size), k => {
    prove 0 <= k * size < parents.size
    own = jumps.chunk_up_to(k, size)
    prove k * size + own.size <= parents.size
    List.filled_by(own.size, i => Jumper {
      node: Node(k * size + i),
      jump: own[i],
      has_arrived: false,
    })
  })

  prove every node in 0..parents.size { batches[node / size][node % size].node == node }

  // In most loops a jump never lands where it started. But one that's as long as there are nodes
  // ends in its loop, and a jump from there passes the whole loop.
  var length = 1
  while length < parents.size and batches.any(batch => not batch.is_empty()) {
    decreases parents.size - length
    invariant every jump in jumps { jump.ancestor < parents.size }
    invariant every batch in batches {
      every jumper in batch { jumper.jump.ancestor < parents.size }
    }

    invariant every k, batch in batches {
      every jumper in batch { k * size <= jumper.node < min(k * size + size, parents.size) }
    }

    invariant length >= 1
      and jumps.size == parents.size
      and batches.size == parents.size.ceil_div(size)
    invariant every batch in batches {
      every jumper in batch { has_jumped(parents, jumper.node, jumper.jump, length) }
    }

    invariant every node, jump in jumps {
      is_under_way(parents, node, jump, batches[node / size], length)
    }

    // All reading ends before any writing starts, so no thread's timing can change a round.
    spec (before, earlier_jumps) = (batches, jumps)
    batches.parallel_each((k, edit batch) => {
      invariant batches.size == before.size
      invariant every at, other in batches {
        if at < k { is_doubled(before[at], other, jumps) } else { other == before[at] }
      }

      double_jumps(edit batch, jumps)
    })

    spec doubled = batches
    prove every k, batch in doubled { is_doubled(before[k], batch, earlier_jumps) }
    parallel.each_index(batches.size, k => {
      invariant jumps.size == parents.size and batches.size == doubled.size
      invariant every at, batch in batches {
        batch
          == if at < k { doubled[at].filter(jumper => not jumper.has_arrived) } else { doubled[at] }
      }

      invariant every node, jump in jumps {
        if node / size < k {
          is_published(doubled[node / size], node, earlier_jumps[node], jump)
        } else {
          jump == earlier_jumps[node]
        }
      }

      prove every node in 0..parents.size {
        (node / size == k) == (k * size <= node < k * size + size)
      }

      publish_jumps(edit batches[k], edit jumps.chunk_up_to(k, size), k * size)
    })

    prove every batch in doubled {
      every jumper in batch { is_jumping(parents, jumper, 2 * length) }
    } by {
      prove every k, other in doubled {
        every one in other { is_jumping(parents, one, 2 * length) }
      } by {
        batch_is_doubled(parents, before[k], other, earlier_jumps, length)
      }
    }

    prove every node, jump in jumps {
      is_under_way(parents, node, jump, batches[node / size], 2 * length)
    } by {
      round_is_published(
        parents,
        node,
        before[node / size],
        doubled[node / size],
        earlier_jumps,
        jump,
        length,
      )
    }

    length *= 2
  }

  prove every node, jump in jumps { has_jumped(parents, node, jump, parents.size) } by {
    if length >= parents.size {
      lapped_jump_is_long(parents, node, jump, length, parents.size)
    }
  }

  prove every node, jump in jumps {
    jump.ancestor < jumps.size and is_root_of(parents, node, jumps[jump.ancestor].lowest)
  } by {
    jump_lands(parents, node, jump, parents.size)
    lowest_is_root(parents, node, jump, jumps[jump.ancestor])
  }

  parallel.filled_by(jumps.size, node => jumps[jumps[node].ancestor].lowest)
}
