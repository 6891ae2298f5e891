// Shows that two jumps make a longer one, and that a long enough one finds its loop's lowest node.
part of loops

// Whether a jump is a climb of this many steps.
spec fn is_climb(parents: [Node], node: Int, jump: Jump, steps: Int) -> Bool {
  steps >= 1
    and jump.ancestor == climb(parents, node, steps)
    and (any passed in 0..steps { climb(parents, node, passed) == jump.lowest })
    and every passed in 0..steps { climb(parents, node, passed) >= jump.lowest }
}

spec fn is_long_climb(parents: [Node], node: Int, jump: Jump, steps: Int, length: Int) -> Bool {
  opaque

  is_climb(parents, node, jump, steps) and (steps >= length or has_lapped(parents, node, steps))
}

// Whether it's a climb that's at least this long, or has lapped.
spec fn has_jumped(parents: [Node], node: Int, jump: Jump, length: Int) -> Bool {
  opaque

  0 <= node < parents.size
    and any steps: Steps { is_long_climb(parents, node, jump, steps.count, length) }
}

proof fn jumped(parents: [Node], node: Int, jump: Jump, steps: Steps, length: Int) {
  require 0 <= node < parents.size, is_long_climb(parents, node, jump, steps.count, length)
  claim has_jumped(parents, node, jump, length)
}

proof fn first_jump(parents: [Node], node: Int, jump: Jump) {
  require are_nodes(parents), 0 <= node < parents.size, parents[node] < parents.size
  require jump.ancestor == parents[node], jump.lowest == node
  claim has_jumped(parents, node, jump, 1)

  prove climb(parents, node, 0) == node

  jumped(parents, node, jump, Steps { count: 1 }, 1)
}

proof fn jump_lands(parents: [Node], node: Int, jump: Jump, length: Int) {
  require are_nodes(parents), has_jumped(parents, node, jump, length)
  claim jump.ancestor < parents.size
}

proof fn lapped_jump_is_long(parents: [Node], node: Int, jump: Jump, length: Int, other: Int) {
  require are_nodes(parents), has_jumped(parents, node, jump, length), length >= parents.size
  claim has_jumped(parents, node, jump, other)

  prove every steps: Steps {
    if is_long_climb(parents, node, jump, steps.count, length) {
      has_jumped(parents, node, jump, other)
    }
  } by {
    if steps.count >= length { climbing.long_climbs_lap(parents, node, steps.count) }
  }
}

proof fn climbs_join(parents: [Node], node: Int, first: Jump, steps: Int, second: Jump, more: Int) {
  require is_climb(parents, node, first, steps), is_climb(parents, first.ancestor, second, more)
  claim is_climb(
    parents,
    node,
    Jump { ancestor: second.ancestor, lowest: min(first.lowest, second.lowest) },
    steps + more,
  )
  claim if has_lapped(parents, node, steps)
      or has_lapped(parents, first.ancestor, more)
      or first.ancestor == second.ancestor {
    has_lapped(parents, node, steps + more)
  }

  prove every passed in 0..=more {
    climb(parents, first.ancestor, passed) == climb(parents, node, steps + passed)
  }

  if has_lapped(parents, node, steps) { climbing.laps_go_on(parents, node, steps, steps + more) }
}

spec fn is_jumping(parents: [Node], jumper: Jumper, length: Int) -> Bool {
  has_jumped(parents, jumper.node, jumper.jump, length)
    and (not jumper.has_arrived or has_jumped(parents, jumper.node, jumper.jump, parents.size))
}

proof fn jump_is_doubled(parents: [Node], jumper: Jumper, jumps: [Jump], length: Int) {
  require are_nodes(parents),
    has_jumped(parents, jumper.node, jumper.jump, length),
    jumps.size == parents.size
  require every node, jump in jumps { has_jumped(parents, node, jump, length) }
  claim is_jumping(parents, jumper.doubled(jumps), 2 * length)

  (next, doubled) = (jumps[jumper.jump.ancestor], jumper.doubled(jumps))
  prove every steps: Steps {
    every more: Steps {
      if is_long_climb(parents, jumper.node, jumper.jump, steps.count, length)
          and is_long_climb(parents, jumper.jump.ancestor, next, more.count, length) {
        is_jumping(parents, doubled, 2 * length)
      }
    }
  } by {
    climbs_join(parents, jumper.node, jumper.jump, steps.count, next, more.count)
  }
}

spec fn is_doubled(before: [Jumper], after: [Jumper], jumps: [Jump]) -> Bool {
  after.size == before.size and every i, jumper in after { jumper == before[i].doubled(jumps) }
}

proof fn batch_is_doubled(
  parents: [Node],
  before: [Jumper],
  after: [Jumper],
  jumps: [Jump],
  length: Int,
) {
  require are_nodes(parents), jumps.size == parents.size, is_doubled(before, after, jumps)
  require every jumper in before { has_jumped(parents, jumper.node, jumper.jump, length) }
  require every node, jump in jumps { has_jumped(parents, node, jump, length) }
  claim every jumper in after { is_jumping(parents, jumper, 2 * length) }

  prove every i, jumper in after { is_jumping(parents, jumper, 2 * length) } by {
    jump_is_doubled(parents, before[i], jumps, length)
  }
}

spec fn is_published(jumpers: [Jumper], node: Int, before: Jump, after: Jump) -> Bool {
  (any jumper in jumpers { jumper.node == node and jumper.jump == after })
    or (after == before and every jumper in jumpers { jumper.node != node })
}

// Whether a node's jump is long enough so far, and it's still in its batch unless it has lapped.
spec fn is_under_way(parents: [Node], node: Int, jump: Jump, batch: [Jumper], length: Int) -> Bool {
  has_jumped(parents, node, jump, length)
    and (has_jumped(parents, node, jump, parents.size)
      or any jumper in batch { jumper.node == node })
}

proof fn round_is_published(
  parents: [Node],
  node: Int,
  before: [Jumper],
  doubled: [Jumper],
  jumps: [Jump],
  jump: Jump,
  length: Int,
) {
  require are_nodes(parents), 0 <= node < jumps.size, is_doubled(before, doubled, jumps)
  require is_under_way(parents, node, jumps[node], before, length),
    is_published(doubled, node, jumps[node], jump)
  require every jumper in doubled { is_jumping(parents, jumper, 2 * length) }
  claim is_under_way(
    parents,
    node,
    jump,
    doubled.filter(jumper => not jumper.has_arrived),
    2 * length,
  )

  if every jumper in doubled { jumper.node != node } {
    lapped_jump_is_long(parents, node, jump, parents.size, 2 * length)
  }
}

// A jump that has lapped has passed every node that a longer one would.
proof fn lapped_jump_has_lowest(parents: [Node], node: Int, jump: Jump, steps: Int, later: Int) {
  require is_climb(parents, node, jump, steps), has_lapped(parents, node, steps), later >= 0
  claim climb(parents, node, later) >= jump.lowest

  prove climb(parents, node, climbing.first_pass(parents, node, steps, later)) >= jump.lowest
}

proof fn lowest_of_lap_is_root(
  parents: [Node],
  node: Int,
  steps: Int,
  earlier: Int,
  passed: Int,
  next: Jump,
  more: Int,
) {
  require 0 <= earlier < steps, climb(parents, node, earlier) == climb(parents, node, steps)
  require is_climb(parents, climb(parents, node, steps), next, more),
    has_lapped(parents, climb(parents, node, steps), more)
  require passed >= 0, climb(parents, climb(parents, node, steps), passed) == next.lowest
  claim is_root_of(parents, node, next.lowest)

  (landing, lap) = (climb(parents, node, steps), steps - earlier)
  climbing.climbs_add(parents, node, earlier, passed)
  climbing.climbs_add(parents, node, earlier + passed, lap)
  prove every later: Steps { climb(parents, next.lowest, later.count) >= next.lowest } by {
    if later.count > 0 {
      climbing.climbs_add(parents, landing, passed, later.count)
      lapped_jump_has_lowest(parents, landing, next, more, passed + later.count)
    }
  }
}

proof fn lowest_is_root(parents: [Node], node: Int, jump: Jump, next: Jump) {
  require are_nodes(parents),
    has_jumped(parents, node, jump, parents.size),
    has_jumped(parents, jump.ancestor, next, parents.size)
  claim is_root_of(parents, node, next.lowest)

  prove every steps: Steps {
    every more: Steps {
      if is_long_climb(parents, node, jump, steps.count, parents.size)
          and is_long_climb(parents, jump.ancestor, next, more.count, parents.size) {
        is_root_of(parents, node, next.lowest)
      }
    }
  } by {
    if steps.count >= parents.size { climbing.long_climbs_lap(parents, node, steps.count) }
    earlier = climbing.first_pass(parents, node, steps.count, steps.count)
    passed = range_list(0, more.count)
        .first_where(count => climb(parents, jump.ancestor, count) == next.lowest)
      else 0
    lowest_of_lap_is_root(parents, node, steps.count, earlier, passed, next, more.count)
  }
}
