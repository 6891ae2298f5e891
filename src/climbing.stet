// What a node's root is, by climbing one parent at a time. This is only for claims.
import ./collection { Node, no_node }

pub spec fn are_nodes(parents: [Node]) -> Bool {
  parents.size < no_node and every parent in parents { parent == no_node or parent < parents.size }
}

pub spec fn is_top(parents: [Node], node: Int) -> Bool {
  (parents.get(node) else no_node) == no_node
}

// Where a climb is after this many steps. It stays at a node that has no parent.
pub spec fn climb(parents: [Node], node: Int, steps: Int) -> Int {
  claim if are_nodes(parents) and 0 <= node < parents.size { 0 <= result < parents.size }
  decreases steps

  if steps <= 0 { return node }
  below = climb(parents, node, steps - 1)
  if is_top(parents, below) { below } else { parents[below] }
}

// A number of steps, with no limit.
pub spec data Steps { count: Int }

pub spec fn reaches(parents: [Node], node: Int, ancestor: Int) -> Bool {
  any steps: Steps {
    steps.count >= 0 and climb(parents, node, steps.count) == ancestor
  }
}

// Rule 5: a root has no parent, or else it's the lowest node in a loop. Either way, a climb from
// it comes back to it, and meets no lower node.
pub spec fn is_root(parents: [Node], node: Int) -> Bool {
  (any steps: Steps {
    steps.count >= 1 and climb(parents, node, steps.count) == node
  }) and every steps: Steps { climb(parents, node, steps.count) >= node }
}

pub spec fn is_root_of(parents: [Node], node: Int, root: Int) -> Bool {
  opaque

  reaches(parents, node, root) and is_root(parents, root)
}

pub spec fn are_roots(parents: [Node], roots: [Node]) -> Bool {
  roots.size == parents.size and every node, root in roots { is_root_of(parents, node, root) }
}

pub proof fn climbs_add(parents: [Node], node: Int, first: Int, second: Int) {
  require first >= 0, second >= 0
  claim climb(parents, climb(parents, node, first), second) == climb(parents, node, first + second)
  decreases second

  if second > 0 { climbs_add(parents, node, first, second - 1) }
}

pub proof fn top_stays(parents: [Node], node: Int, steps: Int, more: Int) {
  require 0 <= steps <= more, is_top(parents, climb(parents, node, steps))
  claim climb(parents, node, more) == climb(parents, node, steps)
  decreases more

  if more > steps { top_stays(parents, node, steps, more - 1) }
}

pub proof fn root_is_reached(parents: [Node], node: Int, steps: Int, lap: Int) {
  require steps >= 0,
    lap >= 1,
    climb(parents, climb(parents, node, steps), lap) == climb(parents, node, steps)
  require every more: Steps {
    climb(parents, climb(parents, node, steps), more.count) >= climb(parents, node, steps)
  }

  claim is_root_of(parents, node, climb(parents, node, steps))
}

// Whether a climb of this many steps ends at a node that it has already passed.
pub spec fn has_lapped(parents: [Node], node: Int, steps: Int) -> Bool {
  any earlier in 0..steps { climb(parents, node, earlier) == climb(parents, node, steps) }
}

pub proof fn laps_go_on(parents: [Node], node: Int, steps: Int, more: Int) {
  require has_lapped(parents, node, steps), steps <= more
  claim has_lapped(parents, node, more)

  prove every earlier in 0..steps {
    if climb(parents, node, earlier) == climb(parents, node, steps) {
      has_lapped(parents, node, more)
    }
  } by {
    climbs_add(parents, node, earlier, more - steps)
    climbs_add(parents, node, steps, more - steps)
  }
}

pub proof fn long_climbs_lap(parents: [Node], node: Int, steps: Int) {
  require are_nodes(parents), 0 <= node < parents.size <= steps
  claim has_lapped(parents, node, steps)

  if not has_lapped(parents, node, steps) {
    prove every fewer in 0..=steps { not has_lapped(parents, node, fewer) } by {
      if has_lapped(parents, node, fewer) { laps_go_on(parents, node, fewer, steps) }
    }

    pigeonhole_in_range(
      range_list(0, steps + 1),
      count => climb(parents, node, count),
      0,
      parents.size,
    )
  }
}

// Once a climb has lapped, it has passed every node that it ever will. This returns where.
pub spec fn first_pass(parents: [Node], node: Int, steps: Int, later: Int) -> Int {
  require has_lapped(parents, node, steps), later >= 0
  claim 0 <= result < steps and climb(parents, node, result) == climb(parents, node, later)
  decreases later

  if later < steps { return later }
  proof laps_go_on(parents, node, steps, later)
  earlier = range_list(0, later)
      .first_where(count => climb(parents, node, count) == climb(parents, node, later))
    else 0
  first_pass(parents, node, steps, earlier)
}

// Returns a number of steps, of at least `least`, that goes around a loop a whole number of times.
spec fn whole_laps(parents: [Node], node: Int, lap: Int, least: Int) -> Int {
  require lap >= 1, climb(parents, node, lap) == node
  claim result >= max(least, 0) and climb(parents, node, result) == node
  decreases least

  if least <= 0 { return 0 }
  fewer = whole_laps(parents, node, lap, least - 1)
  proof climbs_add(parents, node, fewer, lap)
  fewer + lap
}

// Returns how far a node is below its root.
pub spec fn depth_of(parents: [Node], node: Int, root: Int) -> Int {
  opaque

  claim result >= 0
  claim if result < parents.size { climb(parents, node, result) == root }
  claim every steps in 0..result { climb(parents, node, steps) != root }

  range_list(0, parents.size).find_where(steps => climb(parents, node, steps) == root)
    else parents.size
}

proof fn root_has_depth(parents: [Node], node: Int, root: Int) {
  require are_nodes(parents), 0 <= node < parents.size, is_root_of(parents, node, root)
  claim depth_of(parents, node, root) < parents.size

  long_climbs_lap(parents, node, parents.size)
  prove every steps: Steps {
    if steps.count >= 0 and climb(parents, node, steps.count) == root {
      depth_of(parents, node, root) < parents.size
    }
  } by {
    prove climb(parents, node, first_pass(parents, node, parents.size, steps.count)) == root
  }
}

// So the claim on `find_roots` allows only one answer.
pub proof fn root_is_unique(parents: [Node], node: Int, first: Int, second: Int) {
  require are_nodes(parents), 0 <= node < parents.size
  require is_root_of(parents, node, first), is_root_of(parents, node, second)
  claim first == second

  root_is_lowest(parents, node, first, second)
  root_is_lowest(parents, node, second, first)
}

proof fn root_is_lowest(parents: [Node], node: Int, root: Int, other: Int) {
  require are_nodes(parents), 0 <= node < parents.size
  require is_root_of(parents, node, root), is_root_of(parents, node, other)
  claim root <= other

  root_has_depth(parents, node, root)
  (depth, other_depth) = (depth_of(parents, node, root), depth_of(parents, node, other))
  prove every lap: Steps {
    if lap.count >= 1 and climb(parents, other, lap.count) == other { root <= other }
  } by {
    laps = whole_laps(parents, other, lap.count, depth)
    onward = Steps { count: other_depth + laps - depth }
    climbs_add(parents, node, other_depth, laps)
    climbs_add(parents, node, depth, onward.count)
  }
}

// Whether a node is its own root, or has its parent's and is further from it.
pub spec fn is_in_tree(parents: [Node], roots: [Node], node: Int) -> Bool {
  root = roots.get(node) else return false
  parent = parents.get(node) else return false
  roots.get(root) == root
    and (root == node
      or (roots.get(parent) == root
        and depth_of(parents, parent, root) < depth_of(parents, node, root)))
}

// Once the loops are cut, the nodes make trees.
pub proof fn roots_make_trees(parents: [Node], roots: [Node], node: Int) {
  require are_nodes(parents), are_roots(parents, roots), 0 <= node < parents.size
  claim is_in_tree(parents, roots, node)

  root = roots[node]
  root_has_depth(parents, node, root)
  depth = depth_of(parents, node, root)
  root_is_unique(parents, root, root, roots[root])
  if root != node {
    parent = parents[node]
    climbs_add(parents, node, 1, depth - 1)
    root_is_unique(parents, parent, root, roots[parent])
  }
}
