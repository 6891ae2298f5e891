// What a node's root is, by climbing one parent at a time. This is only for claims.
import ./collection { Node, no_node }

pub spec fn are_nodes(parents: [Node]) -> Bool {
  parents.size < no_node and every parent in parents { parent == no_node or parent < parents.size }
}

pub spec fn is_top(parents: [Node], node: Int) -> Bool {
  (parents.get(node) else no_node) == no_node
}

// Where a climb is after this many steps. It stays at a node that has no parent.
pub spec fn climb(parents: [Node], node: Int, steps: Int) -> Int {
  claim if are_nodes(parents) and 0 <= node < parents.size { 0 <= result < parents.size }
  decreases steps

  if steps <= 0 { return node }
  below = climb(parents, node, steps - 1)
  if is_top(parents, below) { below } else { parents[below] }
}

// A number of steps, with no limit.
pub spec data Steps { count: Int }

pub spec fn reaches(parents: [Node], node: Int, ancestor: Int) -> Bool {
  any steps: Steps {
    steps.count >= 0 and climb(parents, node, steps.count) == ancestor
  }
}

// Rule 5: a root has no parent, or else it's the lowest node in a loop. Either way, a climb from
// it comes back to it, and meets no lower node.
pub spec fn is_root(parents: [Node], node: Int) -> Bool {
  (any steps: Steps {
    steps.count >= 1 and climb(parents, node, steps.count) == node
  }) and every steps: Steps { climb(parents, node, steps.count) >= node }
}

pub spec fn is_root_of(parents: [Node], node: Int, root: Int) -> Bool {
  opaque

  reaches(parents, node, root) and is_root(parents, root)
}

pub spec fn are_roots(parents: [Node], roots: [Node]) -> Bool {
  roots.size == parents.size and every node, root in roots { is_root_of(parents, node, root) }
}

pub proof fn climbs_add(parents: [Node], node: Int, first: Int, second: Int) {
  require first >= 0, second >= 0
  claim climb(parents, climb(parents, node, first), second) == climb(parents, node, first + second)
  decreases second

  if second > 0 { climbs_add(parents, node, first, second - 1) }
}

pub proof fn top_stays(parents: [Node], node: Int, steps: Int, more: Int) {
  require 0 <= steps <= more, is_top(parents, climb(parents, node, steps))
  claim climb(parents, node, more) == climb(parents, node, steps)
  decreases more

  if more > steps { top_stays(parents, node, steps, more - 1) }
}

pub proof fn root_is_reached(parents: [Node], node: Int, steps: Int, lap: Int) {
  require steps >= 0,
    lap >= 1,
    climb(parents, climb(parents, node, steps), lap) == climb(parents, node, steps)
  require every more: Steps {
    climb(parents, climb(parents, node, steps), more.count) >= climb(parents, node, steps)
  }

  claim is_root_of(parents, node, climb(parents, node, steps))

  root = climb(parents, node, steps)
  prove climb(parents, node, Steps { count: steps }.count) == root
  prove climb(parents, root, Steps { count: lap }.count) == root
  reached(parents, node, Steps { count: steps })
  returns_to(parents, root, Steps { count: lap })
}

proof fn reached(parents: [Node], node: Int, steps: Steps) {
  require steps.count >= 0
  claim reaches(parents, node, climb(parents, node, steps.count))
}

proof fn returns_to(parents: [Node], node: Int, lap: Steps) {
  require lap.count >= 1, climb(parents, node, lap.count) == node
  claim any steps: Steps {
    steps.count >= 1 and climb(parents, node, steps.count) == node
  }
}

pub proof fn top_is_root(parents: [Node], node: Int, steps: Int) {
  require steps >= 0, is_top(parents, climb(parents, node, steps))
  claim is_root_of(parents, node, climb(parents, node, steps))

  top = climb(parents, node, steps)
  prove every more: Steps { climb(parents, top, more.count) == top } by {
    if more.count > 0 { top_stays(parents, top, 0, more.count) }
  }

  root_is_reached(parents, node, steps, 1)
}

// Whether a climb of this many steps ends at a node that it has already passed.
pub spec fn has_lapped(parents: [Node], node: Int, steps: Int) -> Bool {
  any earlier in 0..steps { climb(parents, node, earlier) == climb(parents, node, steps) }
}

pub proof fn laps_go_on(parents: [Node], node: Int, steps: Int, more: Int) {
  require has_lapped(parents, node, steps), steps <= more
  claim has_lapped(parents, node, more)

  prove every earlier in 0..steps {
    if climb(parents, node, earlier) == climb(parents, node, steps) {
      has_lapped(parents, node, more)
    }
  } by {
    climbs_add(parents, node, earlier, more - steps)
    climbs_add(parents, node, steps, more - steps)
  }
}

pub proof fn long_climbs_lap(parents: [Node], node: Int, steps: Int) {
  require are_nodes(parents), 0 <= node < parents.size <= steps
  claim has_lapped(parents, node, steps)

  if not has_lapped(parents, node, steps) {
    prove every fewer in 0..=steps { not has_lapped(parents, node, fewer) } by {
      if has_lapped(parents, node, fewer) { laps_go_on(parents, node, fewer, steps) }
    }

    pigeonhole_in_range(
      range_list(0, steps + 1),
      count => climb(parents, node, count),
      0,
      parents.size,
    )
  }
}

// Once a climb has lapped, it has passed every node that it ever will. This returns where.
pub spec fn first_pass(parents: [Node], node: Int, steps: Int, later: Int) -> Int {
  require has_lapped(parents, node, steps), later >= 0
  claim 0 <= result < steps and climb(parents, node, result) == climb(parents, node, later)
  decreases later

  if later < steps { return later }
  proof laps_go_on(parents, node, steps, later)
  earlier = range_list(0, later)
      .first_where(count => climb(parents, node, count) == climb(parents, node, later))
    else 0
  first_pass(parents, node, steps, earlier)
}
