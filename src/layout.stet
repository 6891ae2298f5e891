// Lays conversations out as rows, in the order that their trees are drawn. A node's row is followed
// by the rows of all that's below it, so a branch is a slice and nothing here needs recursion.
//
// Which way a tree forks can't be predicted, so these loops compute where others would branch.
import ./collection { Node, no_node }
import ./tuning { lookahead }

part proofs/layout

// A node's largest reply comes last and continues its line. The others start side branches, each of
// which has under half of its rows. So `indent` stays below 32, however deep the tree is. A loop's
// root has a parent, whose link is cut. The rows for an email's further copies are added later.
pub type Role = main_reply | side_reply | root | loop_root | same_email

pub data Row {
  node: Node,
  size: u32,   // this row and those below it
  indent: u8,  // how many side branches it's in
  role: Role,
}

pub inline fn Row.is_root(self) -> Bool { @role is :root | :loop_root }

// Whether each branch is inside those that it starts in, and each root is in no other branch.
pub spec fn are_nested(rows: [Row]) -> Bool {
  every at, row in rows {
    at + row.size <= rows.size and every below in at + 1..at + row.size {
      not rows[below].is_root() and below + rows[below].size <= at + row.size
    }
  }
}

// Whether a row is a reply to the row `above`, as the rows are laid out: it's in that one's branch
// and in no smaller one, and either starts a side branch, or takes the rest in the same column.
pub spec fn is_reply_to(rows: [Row], at: Int, above: Int) -> Bool {
  0 <= above < at < rows.size
    and at < above + rows[above].size
    and (every between in above + 1..at { between + rows[between].size <= at })
    and if rows[at].role is :side_reply {
      rows[at].indent == rows[above].indent + 1
    } else {
      rows[at].indent == rows[above].indent and at + rows[at].size == above + rows[above].size
    }
}

// Whether a row is where its node belongs, given that node's parent and whether it's a root.
pub spec fn is_in_place(rows: [Row], at: Int, parent: Node, is_root: Bool) -> Bool {
  row = rows.get(at) else return false
  if is_root {
    return row.indent == 0 and row.role == if parent == no_node { :root } else { :loop_root }
  }

  row.role is :main_reply | :side_reply
    and any above in 0..at { rows[above].node == parent and is_reply_to(rows, at, above) }
}

pub data Member { node: Node, parent: Node }

// Whether these are whole trees. `depths` has a number for each node that's above its parent's.
pub spec fn are_trees(members: [Member], root_nodes: [Node], depths: [Int]) -> Bool {
  members.all_distinct(member => member.node)
    and root_nodes.all_distinct(node => node)
    and every member in members {
      0 <= (depths.get(member.node) else -1)
        and (root_nodes.has(member.node)
          or (member.parent != no_node
            and (depths.get(member.parent) else 0) < depths[member.node]))
    }
}

// Finds a member by its node. A slot has a member's position plus one, or 0, and most are 0.
type Positions { members: [Member], slots: List<u32> }

inline fn home(slots: [u32], node: Node) -> Int {
  Int((u64(node) *% 0x9e37_79b9_7f4a_7c15).mul_high(u64(slots.size)))
}

fn Positions.new(members: [Member]) -> Positions {
  claim result.members == members
  from members

  var slots = List.filled(2 << (members.size * 2).bit_width(), u32(0))
  for position, member in members {
    if members.get(position + lookahead) is some(later) { slots.prefetch(home(slots, later.node)) }
    var at = home(slots, member.node)
    while slots[at] != 0 { at = (at + 1) & (slots.size - 1) }
    slots[at] = u32(position + 1)
  }

  Positions { members, slots }
}

inline fn Positions.of(self, node: Node) -> u32 {
  claim result < @members.size and @members[result].node == node

  var at = home(@slots, node)
  while @members[@slots[at] - 1].node != node { at = (at + 1) & (@slots.size - 1) }
  @slots[at] - 1
}

// What's known about a member. One more place stands above all the roots, as their parent.
data Place {
  parent: u32 = 0,
  waiting: u32 = 0,    // its replies whose sizes aren't known yet
  below: u32 = 0,      // the rows below its own
  side_rows: u32 = 0,  // how many rows its side branches have taken so far
  largest: u64 = 0,    // its largest reply's size, and in the low half, its position
  row: u32 = 0,        // counted from its parent's row, until that's known
  is_side: u8 = 0,
  indent: u8 = 0,
}

fn link(members: [Member], roots: [u32], positions: Positions) -> List<Place> {
  proved require positions.members == members and every root in roots { root < members.size }
  claim result.size == members.size + 1 and is_linked(result)
  claim every at in 0..members.size {
    if any root in roots { root == at } {
      result[at].parent == members.size
    } else {
      is_parent(members, at, result[at].parent)
    }
  }

  var places = List.filled(members.size + 1, Place {})
  for at, member in members {
    places[at].parent = positions.of([member.parent, member.node][Int(member.parent == no_node)])
  }

  for k, root in roots {
    invariant every at in 0..members.size {
      if any done in roots[..k] { done == at } {
        places[at].parent == members.size
      } else {
        is_parent(members, at, places[at].parent)
      }
    }

    places[root].parent = u32(members.size)
  }

  spec up = parents_in(places)
  for at in 0..members.size {
    invariant every other, place in places {
      place == Place { parent: place.parent, waiting: place.waiting }
        and place.waiting == share(up, ones(up), other, at)
    }

    places[places[at].parent].waiting += 1
  }

  places
}

// Adds up the branches' sizes, and returns the members with each one after all of its replies.
fn measure(edit places: [Place], levels: ProofOnly<List<Int>>) -> List<u32> {
  proved require is_linked(places) and has_no_loops(parents_in(places), levels)
  claim parents_in(places) == parents_in(old places) and is_measured(places)
  claim is_bottom_up(result, parents_in(places))

  count = places.size - 1
  spec up = parents_in(places)

  // where each is in `order`, once it's there
  spec var turns = range_list(0, count + 1).map(_ => -1)
  var order = List.filled(count + 1, u32(0)), ready = 0
  for at in 0..count {
    invariant every other in 0..=count {
      (turns[other] >= 0) == (other < at and places[other].waiting == 0)
    }

    order[ready] = u32(at)
    spec turns = if places[at].waiting == 0 { turns.with_item_at(at, ready) } else { turns }
    ready += Int(places[at].waiting == 0)
  }

  spec var sizes = up.map(_ => 0), pending = ones(up)

  for next in 0..count {
    invariant parents_in(places) == up and is_queue(order, ready, turns, count) and next <= ready
    invariant sizes.size == count and pending.size == count and pending.sum() == count - next
    invariant every at in 0..count {
      if 0 <= turns[at] < next {
        pending[at] == 0 and sizes[at] == places[at].below + 1
      } else {
        pending[at] == 1 and sizes[at] == 0
      }
    }

    invariant every at, place in places { is_counted(place, at, up, sizes, pending) }
    invariant every at, place in places {
      if turns[at] >= 0 { place.waiting == 0 } else { at == count or place.waiting > 0 }
    }

    invariant every at, parent in up { turns[parent] < 0 or 0 <= turns[at] < turns[parent] }

    // Until all are done, one of the members is ready, and the place above the roots isn't.
    proof pending_has_ends(up, levels, pending, turns)
    prove next < ready and order[next] < count
    at = order[next]
    parent = places[at].parent
    proof share_has(up, pending, at, 0, count)
    prove parent == up[at] and pending[at] == 1 and turns[parent] < 0 and parent != at
    size = places[at].below + 1
    proof share_changes(up, pending, at, 0, count)
    proof share_changes(up, sizes, at, size, count)
    spec pending = pending.with_item_at(at, 0)
    spec sizes = sizes.with_item_at(at, size)
    edit above = places[parent]
    above.below += size
    prove u32.wrap((u64(size) << 32) | u64(at)) == at and ((u64(size) << 32) | u64(at)) > 0
    above.largest = max(above.largest, (u64(size) << 32) | u64(at))
    above.waiting -= 1
    order[ready] = parent
    spec turns = if above.waiting == 0 { turns.with_item_at(parent, ready) } else { turns }
    ready += Int(above.waiting == 0)
    prove every reply, other in up {
      if other == parent and places[parent].waiting == 0 { pending[reply] == 0 }
    } by {
      share_has(up, pending, reply, 0, count)
    }
  }

  prove sizes == sizes_in(places)
  spec whole_order = order
  order.truncate(count)
  proof queue_is_bottom_up(whole_order, ready, turns, up)
  order
}

// Side branches come first, in the order of their nodes, and the largest reply takes the rest.
fn space_replies(edit places: [Place]) {
  proved require is_measured(places)
  claim parents_in(places) == parents_in(old places) and sizes_in(places) == sizes_in(old places)
  claim are_spaced(places)
    and places[places.size - 1].row == 0
    and places[places.size - 1].indent == 0

  spec (up, sides) = (parents_in(places), side_sizes_in(places))
  for at in 0..places.size - 1 {
    invariant every other, place in places {
      before = (old places)[other]
      place
          == Place { ..before, side_rows: place.side_rows, row: place.row, is_side: place.is_side }
        and place.side_rows == share(up, sides, other, at)
        and if other < at { is_spaced(place, other, old places) } else { place.row == 0 }
    }

    size = places[at].below + 1
    edit above = places[places[at].parent]
    is_side = u32(Int(u32.wrap(above.largest) != at))
    row = 1 + is_side * above.side_rows + (1 - is_side) * (above.below - size)
    above.side_rows += is_side * size
    places[at].row = row
    places[at].is_side = u8(is_side)
  }

  proof replies_are_spaced(old places, places)
}

// `members` has whole conversations, in the order of their nodes, and `root_nodes` has their roots
// in the order to draw them.
pub fn lay_out(members: [Member], root_nodes: [Node], depths: ProofOnly<List<Int>>) -> List<Row> {
  proved require are_trees(members, root_nodes, depths)
  claim result.size == members.size and are_nested(result) and result.all_distinct(row => row.node)
  claim every member in members {
    any row in result { row.node == member.node }
  }

  claim every at, row in result {
    any member in members {
      member.node == row.node and is_in_place(result, at, member.parent, root_nodes.has(row.node))
    }
  }

  positions = Positions(members)
  roots = root_nodes.map(node => positions.of(node))
  var places = link(members, roots, positions)
  spec (count, up) = (members.size, parents_in(places))
  prove every at, member in members { (up[at] == count) == root_nodes.has(member.node) }

  order = measure(edit places, proof_only(members.map(member => depths.get(member.node) else 0)))
  space_replies(edit places)

  spec spaced = places
  var next_row: u32 = 0
  for k, root in roots {
    invariant every at, place in places {
      if any done in roots[..k] { done == at } {
        place == Place { ..spaced[at], row: place.row, is_side: 0 }
          and place.row + place.below < next_row
      } else {
        place == spaced[at]
      }
    }

    places[root].row = next_row
    places[root].is_side = 0
    next_row += places[root].below + 1
  }

  proof roots_are_spaced(spaced, places, roots)
  spec relative = places
  spec var owners = up.map(_ => 0)  // the member that last wrote each row
  var rows = List.filled(members.size, Row { node: 0, size: 0, indent: 0, role: :main_reply })
  for turn, at in reverse order {
    invariant places.size == count + 1
      and rows.size == count
      and owners.size == count
      and places[count] == relative[count]
    invariant every left in 0..turn { places[order[left]] == relative[order[left]] }
    invariant every done in turn..count {
      member = order[done]
      row = places[member].row
      is_placed(places, relative, member)
        and places[member].below < u32.max_value()
        and row < count
        and turn <= owners[row] < count
        and places[order[owners[row]]].row == row
        and rows[row] == row_for(members[order[owners[row]]], places[order[owners[row]]])
    }

    prove every done in turn + 1..count { order[done] != at and up[order[done]] != at }
    Place { row, indent, .. } = places[places[at].parent]
    edit place = places[at]
    place.row += row
    place.indent = indent + place.is_side
    role = [Role.main_reply, Role.side_reply][place.is_side]
    rows[place.row] = Row {
      node: members[at].node,
      size: place.below + 1,
      indent: place.indent,
      role,
    }

    spec owners = owners.with_item_at(place.row, turn)
  }

  prove every at in 0..count {
    is_placed(places, relative, at)
      and places[at].row < count
      and places[at].below < u32.max_value()
  }

  proof rows_are_distinct(places)
  prove every at in 0..count { rows[places[at].row] == row_for(members[at], places[at]) }
  for k, root in roots {
    invariant every at, member in members {
      rows[places[at].row]
        == if any done in roots[..k] { done == at } {
          root_row_for(member, places[at])
        } else {
          row_for(member, places[at])
        }
    }

    rows[places[root].row].role = if members[root].parent == no_node { :root } else { :loop_root }
  }

  proof rows_are_nested(rows, members, places)
  proof rows_are_in_place(rows, members, places)
  rows
}
