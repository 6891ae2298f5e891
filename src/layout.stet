// Lays conversations out as rows, in the order that their trees are drawn. A node's row is followed
// by the rows of all that's below it, so a branch is a slice and nothing here needs recursion.
//
// Which way a tree forks can't be predicted, so these loops compute where others would branch.
import ./collection { Node, no_node }
import ./tuning { lookahead }

// A node's largest reply comes last and continues its line. The others start side branches, each of
// which has under half of its rows. So `indent` stays below 32, however deep the tree is. A loop's
// root has a parent, whose link is cut.
pub type Role = main_reply | side_reply | root | loop_root

pub data Row {
  node: Node,
  size: u32,   // this row and those below it
  indent: u8,  // how many side branches it's in
  role: Role,
}

pub inline fn Row.is_root(self) -> Bool { @role is :root | :loop_root }

// Whether each branch is inside those that it starts in, and each root is in no other branch.
pub spec fn are_nested(rows: [Row]) -> Bool {
  every at, row in rows {
    at + row.size <= rows.size and every below in at + 1..at + row.size {
      not rows[below].is_root() and below + rows[below].size <= at + row.size
    }
  }
}

pub data Member { node: Node, parent: Node }

// Finds a member by its node. A slot has a member's position plus one, or 0, and most are 0.
type Positions { members: [Member], slots: List<u32> }

inline fn home(slots: [u32], node: Node) -> Int {
  Int((u64(node) *% 0x9e37_79b9_7f4a_7c15).mul_high(u64(slots.size)))
}

fn Positions.new(members: [Member]) -> Positions {
  from members

  var slots = List.filled(2 << (members.size * 2).bit_width(), u32(0))
  for position, member in members {
    if members.get(position + lookahead) is some(later) { slots.prefetch(home(slots, later.node)) }
    var at = home(slots, member.node)
    while slots[at] != 0 { at = (at + 1) & (slots.size - 1) }
    slots[at] = u32(position + 1)
  }

  Positions { members, slots }
}

inline fn Positions.of(self, node: Node) -> u32 {
  var at = home(@slots, node)
  while @members[@slots[at] - 1].node != node { at = (at + 1) & (@slots.size - 1) }
  @slots[at] - 1
}

// What's known about a member. One more place stands above all the roots, as their parent.
data Place {
  parent: u32 = 0,
  waiting: u32 = 0,    // its replies whose sizes aren't known yet
  below: u32 = 0,      // the rows below its own
  side_rows: u32 = 0,  // how many rows its side branches have taken so far
  largest: u64 = 0,    // its largest reply's size, and in the low half, its position
  row: u32 = 0,        // counted from its parent's row, until that's known
  is_side: u8 = 0,
  indent: u8 = 0,
}

fn link(members: [Member], roots: [u32], positions: Positions) -> List<Place> {
  var places = List.filled(members.size + 1, Place {})
  for at, member in members {
    places[at].parent = positions.of([member.parent, member.node][Int(member.parent == no_node)])
  }

  for root in roots { places[root].parent = u32(members.size) }
  for at in 0..members.size { places[places[at].parent].waiting += 1 }
  places
}

// Adds up the branches' sizes, and returns the members with each one after all of its replies.
fn measure(edit places: [Place]) -> List<u32> {
  count = places.size - 1
  var order = List.filled(count + 1, u32(0)), ready = 0
  for at in 0..count {
    order[ready] = u32(at)
    ready += Int(places[at].waiting == 0)
  }

  for next in 0..count {
    at = order[next]
    parent = places[at].parent
    size = places[at].below + 1
    edit above = places[parent]
    above.below += size
    above.largest = max(above.largest, (u64(size) << 32) | u64(at))
    above.waiting -= 1
    order[ready] = parent
    ready += Int(above.waiting == 0)
  }

  order.truncate(count)
  order
}

// Side branches come first, in the order of their nodes, and the largest reply takes the rest.
fn space_replies(edit places: [Place]) {
  for at in 0..places.size - 1 {
    size = places[at].below + 1
    edit above = places[places[at].parent]
    is_side = u32(Int(u32.wrap(above.largest) != at))
    row = 1 + is_side * above.side_rows + (1 - is_side) * (above.below - size)
    above.side_rows += is_side * size
    places[at].row = row
    places[at].is_side = u8(is_side)
  }
}

// `members` has whole conversations, in the order of their nodes, and `root_nodes` has their roots
// in the order to draw them.
pub fn lay_out(members: [Member], root_nodes: [Node]) -> List<Row> {
  positions = Positions(members)
  roots = root_nodes.map(node => positions.of(node))
  var places = link(members, roots, positions)
  order = measure(edit places)
  space_replies(edit places)

  var next_row: u32 = 0
  for root in roots {
    places[root].row = next_row
    places[root].is_side = 0
    next_row += places[root].below + 1
  }

  var rows = List.filled(members.size, Row { node: 0, size: 0, indent: 0, role: :main_reply })
  for at in reverse order {
    Place { row, indent, .. } = places[places[at].parent]
    edit place = places[at]
    place.row += row
    place.indent = indent + place.is_side
    role = [Role.main_reply, Role.side_reply][place.is_side]
    rows[place.row] = Row {
      node: members[at].node,
      size: place.below + 1,
      indent: place.indent,
      role,
    }
  }

  for root in roots {
    rows[places[root].row].role = if members[root].parent == no_node { :root } else { :loop_root }
  }

  rows
}
