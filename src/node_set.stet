// A set of nodes, in a bit and a half for each, so that one of millions stays in a core's cache.
import masks
import ./collection { Node }

// `before` has how many members come before each word.
pub type NodeSet { words: List<u64>, before: List<u32>, pub readonly size: Size }

simd fn fill_words(
  edit words: [u64],
  first: Int,
  nodes: [Node],
  is_member: pure fn(Int, Node) -> Bool,
) {
  for k in 0..words.size {
    start = 64 * (first + k)
    values = nodes[start..].first_items(64)
    words[k] = if values.size == 64 {
      masks.bitmask_x64(bit => is_member(start + bit, values[bit]))
    } else {
      masks.bitmask_x64(bit => bit < values.size and is_member(start + bit, values[bit]))
    }
  }
}

// `is_member` is given each node, and its item in `nodes`.
pub fn NodeSet.new(nodes: [Node], is_member: pure fn(Int, Node) -> Bool) -> NodeSet {
  var words = List.filled(nodes.size.ceil_div(64), u64(0))
  words.parallel_chunks(1024, (first, edit part) => fill_words(edit part, first, nodes, is_member))

  var before = List.filled(words.size, u32(0)), size = 0
  for k, word in words {
    before[k] = u32(size)
    size += word.count_ones()
  }

  NodeSet { words, before, size }
}

pub inline fn NodeSet.has(self, node: Node) -> Bool {
  ((@words[node / 64] >> (node % 64)) & 1) == 1
}

// Returns how many members are lower than a node.
pub inline fn NodeSet.rank(self, node: Node) -> u32 {
  @before[node / 64] + u32((@words[node / 64] & ~(u64.max_value() <<% (node % 64))).count_ones())
}

pub fn NodeSet.members(self) -> List<Node> {
  var members = List<Node>()
  members.reserve(@size)
  for k, word in @words {
    var rest = word
    while rest != 0 {
      members.push(Node(64 * k + masks.first_set_bit(rest)))
      rest = masks.clear_first_set_bit(rest)
    }
  }

  members
}

test "it agrees with a search of the list" (choices: List<Bool>) {
  flags = choices.repeat(5).map(choice => Node(Int(choice)))
  members = NodeSet(flags, (_, flag) => flag == 1)
  expect members.size == flags.count(flag => flag == 1)
  expect members.members()
    == List.filled_by(flags.size, node => Node(node)).filter(node => flags[node] == 1)
  for node, flag in flags {
    expect members.has(Node(node)) == (flag == 1)
    expect members.rank(Node(node)) == flags[..node].count(earlier => earlier == 1)
  }
}
