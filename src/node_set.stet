// A set of nodes, in a bit and a half for each, so that one of millions stays in a core's cache.
import masks
import ./collection { Node }

part proofs/node_set

// `before` has how many members come before each word.
pub type NodeSet { words: List<u64>, before: List<u32>, pub readonly size: Size }
  claim @before.size == @words.size and @size == bits_below(@words, 64 * @words.size).size
  claim every k, count in @before { count == bits_below(@words, 64 * k).size }

// Its members, in ascending order.
pub spec fn NodeSet.list(self) -> List<Int> {
  opaque

  claim result.strictly_sorted((a, b) => a < b) and result.size == @size

  bits_below(@words, 64 * @words.size)
}

// It can be asked about the nodes below this.
pub spec fn NodeSet.room(self) -> Int { 64 * @words.size }

simd fn fill_words(
  edit words: [u64],
  first: Int,
  nodes: [Node],
  is_member: pure fn(Int, Node) -> Bool,
) {
  claim every k, word in words {
    every bit in 0..64 {
      node = 64 * (first + k) + bit
      has_bit(word, bit) == (0 <= node < nodes.size and is_member(node, nodes[node]))
    }
  }

  for k in 0..words.size {
    start = 64 * (first + k)
    values = nodes[start..].first_items(64)
    words[k] = if values.size == 64 {
      masks.bitmask_x64(bit => is_member(start + bit, values[bit]))
    } else {
      masks.bitmask_x64(bit => bit < values.size and is_member(start + bit, values[bit]))
    }
  }
}

// `is_member` is given each node, and its item in `nodes`.
pub fn NodeSet.new(nodes: [Node], is_member: pure fn(Int, Node) -> Bool) -> NodeSet {
  require nodes.size <= u32.max_value()
  claim never panics
  claim terminates
  claim result.room() >= nodes.size
  claim every node in result.list() { 0 <= node < nodes.size }
  claim every node, item in nodes { result.list().has(node) == is_member(node, item) }

  var words = List.filled(nodes.size.ceil_div(64), u64(0))
  words.parallel_chunks(1024, (first, edit part) => {
    invariant every node in 0..min(64 * first, 64 * words.size) {
      is_set(words, node) == (node < nodes.size and is_member(node, nodes[node]))
    }

    fill_words(edit part, first, nodes, is_member)
  })

  var before = List.filled(words.size, u32(0)), size = 0
  for k, word in words {
    invariant before.size == words.size and size == bits_below(words, 64 * k).size
    invariant every done in 0..k { before[done] == bits_below(words, 64 * done).size }

    proof bits_are_counted(words, k, 64)
    before[k] = u32(size)
    size += word.count_ones()
  }

  NodeSet { words, before, size }
}

pub inline fn NodeSet.has(self, node: Node) -> Bool {
  proved require node < @room()
  claim result == @list().has(node)
  claim never panics

  ((@words[node / 64] >> (node % 64)) & 1) == 1
}

// Returns how many members are lower than a node.
pub inline fn NodeSet.rank(self, node: Node) -> u32 {
  proved require @list().has(node)
  claim @list().get(result) == Int(node)
  claim never panics

  proof bits_are_counted(@words, node / 64, node % 64)
  proof bit_is_at_its_rank(@words, node, 64 * @words.size)

  @before[node / 64] + u32((@words[node / 64] & ~(u64.max_value() <<% (node % 64))).count_ones())
}

pub fn NodeSet.members(self) -> List<Node> {
  claim result.map(node => Int(node)) == @list()

  var members = List<Node>()
  members.reserve(@size)
  for k, word in @words {
    invariant members.map(node => Int(node)) == bits_below(@words, 64 * k)

    var rest = word
    spec var next = 0
    while rest != 0 {
      invariant 0 <= next <= 64
        and every bit in 0..64 { has_bit(rest, bit) == (bit >= next and has_bit(word, bit)) }
      invariant members.map(node => Int(node)) == bits_below(@words, 64 * k + next)

      proof skip_clear_bits(@words, k, next, masks.first_set_bit(rest))
      spec next = masks.first_set_bit(rest) + 1
      members.push(Node(64 * k + masks.first_set_bit(rest)))
      rest = masks.clear_first_set_bit(rest)
    }

    proof skip_clear_bits(@words, k, next, 64)
  }

  members
}

test "it agrees with a search of the list" (choices: List<Bool>) {
  flags = choices.repeat(5).map(choice => Node(Int(choice)))
  members = NodeSet(flags, (_, flag) => flag == 1)
  expect members.size == flags.count(flag => flag == 1)
  expect members.members()
    == List.filled_by(flags.size, node => Node(node)).filter(node => flags[node] == 1)
  for node, flag in flags {
    expect members.has(Node(node)) == (flag == 1)
    expect members.rank(Node(node)) == flags[..node].count(earlier => earlier == 1)
  }
}
