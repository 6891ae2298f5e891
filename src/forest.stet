// Lays each conversation out as rows, in the order that its tree is drawn. A node's row is followed
// by the rows of all that's below it, so a branch is a slice and nothing here needs recursion.
import parallel
import ./collection { Node, no_node }
import ./tuning { Tuning }

// A node's largest reply comes last and continues its line. The others start side branches, each of
// which has under half of its rows. So `indent` stays below 32, however deep the tree is.
pub type Role = root | main_reply | side_reply

pub data Row {
  node: Node,
  size: u32,   // this row and those below it
  indent: u8,  // how many side branches it's in
  role: Role,
}

// Whole conversations are grouped into batches for the threads. `row_bounds` has where each batch
// starts, and where the last one ends.
pub data Forest { rows: List<Row>, row_bounds: List<Int> }

pub fn Forest.batch_count(self) -> Int { @row_bounds.size - 1 }
pub fn Forest.batch(self, k: Int) -> [Row] { @rows[@row_bounds[k]..@row_bounds[k + 1]] }

// Calls `visit` with the position of each conversation's first row, and its rows, last one first.
pub inline fn each_conversation(rows: [Row], visit: fn(Int, [Row])) {
  for start, row in reverse rows {
    if row.role is :root { visit(start, rows[start..start + row.size]) }
  }
}

// A node's replies form a linked list, in the order of their numbers.
data Family { first_reply: Node = no_node, next_sibling: Node = no_node }

// A root's own link is left out, which is what cuts each loop.
fn link_replies(parents: [Node], roots: [Node]) -> List<Family> {
  var families = List.filled(parents.size, Family {})
  for node, parent in reverse parents {
    if roots[node] == node { continue }
    families[node].next_sibling = families[parent].first_reply
    families[parent].first_reply = Node(node)
  }

  families
}

data Conversation { root: Node, size: u32 }

// Lists the conversations in the order of their first messages.
fn list_conversations(roots: [Node]) -> List<Conversation> {
  var conversations = List<Conversation>(), numbers = List.filled(roots.size, no_node)
  for root in roots {
    if numbers[root] == no_node {
      numbers[root] = u32(conversations.size)
      conversations.push(Conversation { root, size: 0 })
    }

    conversations[numbers[root]].size += 1
  }

  conversations
}

// A node in a breadth-first walk. `parent` and `largest_reply` are positions in that walk.
data Visit {
  node: Node,
  parent: u32,
  size: u32 = 1,
  largest_reply: u32? = none,
  row: u32 = 0,
  side_rows: u32 = 0,  // how many rows its side branches have taken so far
}

// Fills in the rows of one conversation. `walk` is scratch space.
fn lay_out(root: Node, families: [Family], edit rows: [Row], edit walk: List<Visit>) {
  walk.clear()
  walk.push(Visit { node: root, parent: 0 })
  for at in 0..rows.size {
    var reply = families[walk[at].node].first_reply
    while reply != no_node {
      walk.push(Visit { node: reply, parent: u32(at) })
      reply = families[reply].next_sibling
    }
  }

  // Going backward, the last of several equally large replies is the one that's kept.
  for at in reverse 1..walk.size {
    Visit { parent, size, .. } = walk[at]
    walk[parent].size += size
    if walk[parent].largest_reply is some(largest) and walk[largest].size >= size { continue }
    walk[parent].largest_reply = u32(at)
  }

  rows[0] = Row { node: root, size: walk[0].size, indent: 0, role: :root }
  for at in 1..walk.size {
    Visit { node, parent, size, .. } = walk[at]
    above = walk[parent]
    starts_branch = above.largest_reply != u32(at)
    row = if starts_branch {
      above.row + 1 + above.side_rows
    } else {
      above.row + above.size - size
    }

    indent = rows[above.row].indent + if starts_branch { 1 } else { 0 }
    role = if starts_branch { Role.side_reply } else { :main_reply }
    rows[row] = Row { node, size, indent, role }
    walk[at].row = row
    if starts_branch { walk[parent].side_rows += size }
  }
}

// `roots` has to be what `find_roots` returns for `parents`.
pub fn Forest.new(parents: [Node], roots: [Node], tuning: Tuning) -> Forest {
  (families, conversations) =
    parallel.both_complete(() => link_replies(parents, roots), () => list_conversations(roots))

  var row_bounds: List<Int> = [0], conversation_bounds: List<Int> = [0], end = 0
  for number, conversation in conversations {
    end += conversation.size
    if end - row_bounds[row_bounds.size - 1] >= tuning.batch_size or end == parents.size {
      row_bounds.push(end)
      conversation_bounds.push(number + 1)
    }
  }

  var rows = List.filled(parents.size, Row { node: 0, size: 0, indent: 0, role: :root })
  parallel.parts(edit rows, row_bounds, (k, edit batch) => {
    var walk = List<Visit>(), start = 0
    for conversation in conversations[conversation_bounds[k]..conversation_bounds[k + 1]] {
      lay_out(conversation.root, families, edit batch[start..start + conversation.size], edit walk)
      start += conversation.size
    }
  })

  Forest { rows, row_bounds }
}
