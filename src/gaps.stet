// The stretches of missing messages that references name.
import parallel
import ./case_file { joined }
import ./collection { Node, no_node }
import ./parentage { Parentage }
import ./present { is_found }

part proofs/gaps

// A message whose parent is missing. There are `size` missing references between it and `ancestor`,
// which is `no_node` if no earlier reference is present.
pub data Gap { message: Node, size: Size, ancestor: Node, ids: ProofOnly<List<List<u8>>> }

pub spec fn is_word(id: [u8]) -> Bool { not id.has('\n') and not id.has('\r') }

pub spec fn Gap.is_right(self, parentage: Parentage) -> Bool {
  @message < parentage.parent_ids.size
    and 0 < @size == @ids.size
    and (@ancestor == no_node or @ancestor < parentage.messages.size)
    and (every id in @ids { is_word(id) and is_found(parentage.messages, id, no_node) })
    and parentage.parent_ids[@message] == @ids[0]
}

pub spec fn missing_in(gaps: [Gap]) -> List<List<u8>> { gaps.flat_map(gap => gap.ids) }

// Whether `parent` is a message that this one replies to, or is `no_node` and it replies to none.
pub spec fn has_present_parent(parentage: Parentage, node: Int, parent: Node) -> Bool {
  0 <= node < parentage.parent_ids.size
    and if parent == no_node {
      parentage.parent_ids[node] is none
    } else {
      parent < parentage.messages.size
        and parentage.parent_ids[node] == parentage.messages[parent].id
    }
}

// Whether a message has its parent, or is waiting for one in a gap.
pub spec fn is_linked(parentage: Parentage, node: Int, parent: Node, gaps: [Gap]) -> Bool {
  has_present_parent(parentage, node, parent)
    or (parent == no_node and any gap in gaps { gap.message == node })
}

// Goes back from a missing parent until a reference is present, and adds those that it passes to
// `missing`. `nodes` has what each of `ids` leads to.
pub fn measure_gap(
  message: Node,
  ids: [[u8]],
  nodes: [Node],
  parent_at: Int,
  parentage: ProofOnly<Parentage>,
  edit missing: List<u8>,
) -> Gap {
  proved require 0 <= parent_at < ids.size == nodes.size
  proved require nodes[parent_at] == no_node and not nodes[parent_at + 1..].has(no_node)
  proved require message < parentage.parent_ids.size
    and parentage.parent_ids[message] == ids[parent_at]
  proved require every at, id in ids { is_word(id) and is_found(parentage.messages, id, nodes[at]) }
  claim result.message == message and result.is_right(parentage)
  claim missing == old missing + joined(result.ids)

  // A repeated reference counts only at its last place, so one that's ignored after the parent is
  // ignored before it too.
  ignored = Set.of(nodes[parent_at + 1..])
  var gap = Gap { message, size: 0, ancestor: no_node, ids: proof_only([]) }
  for at in reverse 0..parent_at + 1 {
    invariant gap.ids.first() == if at <= parent_at { some(ids[parent_at]) } else { none }

    if ignored.has(nodes[at]) { continue }
    gap.ancestor = nodes[at]
    if gap.ancestor != no_node { break }
    missing.extend(ids[at])
    missing.push('\n')
    gap.size += 1
    gap.ids = proof_only(gap.ids + [ids[at]])
  }

  gap
}

// The gaps in a run of messages. `missing` has the identifiers of each in turn, nearest first, a
// line each.
pub data RunGaps { gaps: List<Gap> = [], missing: List<u8> = [] }

pub spec fn RunGaps.are_right(self, parentage: Parentage) -> Bool {
  @missing == joined(missing_in(@gaps)) and every gap in @gaps { gap.is_right(parentage) }
}

// The gaps in a whole case. `missing` has the identifiers of each in turn, nearest first.
pub data Gaps { all: List<Gap>, missing: List<[u8]> }

// Whether each message has its parent or is waiting in a gap, and `missing` has what the gaps lack.
pub spec fn Gaps.can_be_bridged(self, parents: [Node], parentage: Parentage) -> Bool {
  @missing == missing_in(@all)
    and parents.size == parentage.messages.size == parentage.parent_ids.size
    and (every gap in @all { gap.is_right(parentage) })
    and every node, parent in parents { is_linked(parentage, node, parent, @all) }
}

pub fn Gaps.new(runs: [RunGaps], parentage: ProofOnly<Parentage>) -> Gaps {
  proved require every run in runs { run.are_right(parentage) }
  claim identical(result.all, runs.flat_map(run => run.gaps))
  claim result.missing == missing_in(result.all)

  missing = parallel.map(runs, run => run.missing.lines())
  proof gaps_are_joined(runs, missing, parentage)
  Gaps { all: runs.flat_map(run => run.gaps), missing: missing.flatten() }
}

// Returns the gaps at these positions.
pub fn Gaps.pick(self, positions: [Int]) -> Gaps {
  proved require @missing == missing_in(@all) and every gap in @all { gap.size == gap.ids.size }
  claim result.all.size == positions.size
    and every at, k in positions { @all.get(k) is some(gap) and identical(result.all[at], gap) }
  claim result.missing == missing_in(result.all)

  var starts: List<Int> = [0]
  for k, gap in @all {
    invariant starts.size == k + 1
      and every done in 0..=k { starts[done] == missing_in(@all[..done]).size }

    starts.push(starts[k] + gap.size)
  }

  var all = List<Gap>(), missing = List<[u8]>()
  for k in positions {
    all.push(@all[k])
    missing.extend(@missing[starts[k]..starts[k + 1]])
  }

  Gaps { all, missing }
}
