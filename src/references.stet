// Follows each message's references to its parent, or across the gap where that's missing.
import parallel
import ./buffer { Buffer }
import ./case_file { Message, joined }
import ./collection { Node, are_runs_of, messages_in_runs, no_node }
import ./gaps { RunGaps, has_present_parent, is_linked, is_word, measure_gap }
import ./lines { is_blank }
import ./parentage { Parentage, parent_id_is_at }
import ./present { Present, group_size, is_found }
import ./segment { Run, references_of }
import ./wide

part proofs/references

// A message whose last reference is missing or is its own, so that its whole line has to be read.
data Unsettled { message: Node, references: [u8] }

// Returns which of a message's references names its parent, given the nodes that they lead to. Some
// mailers end the line with the message's own identifier, which is ignored if there's any other.
fn parent_place(message: Node, nodes: [Node], present: Present) -> Int {
  proved require nodes.size > 0 and are_referred_to(nodes, present.collection.messages, message)
  claim 0 <= result < nodes.size and not nodes[result + 1..].has(no_node)
  claim present.parentage().parent_ids[message]
    == present.collection.messages[message].reference_list()[result]

  place = nodes.find_last_where(node => not present.is_own(message, node)) else nodes.size - 1
  proof parent_id_is_at(present.collection.messages, present.copies, message, place)
  place
}

// Returns all these messages' references, and where each one's start and the last one's end.
fn split_references(unsettled: [Unsettled]) -> (List<[u8]>, List<Int>) {
  claim are_split(unsettled, result.0, result.1)

  var ids = List<[u8]>(), bounds: List<Int> = [0]
  for k, one in unsettled {
    invariant are_split(unsettled[..k], ids, bounds) and bounds[k] == ids.size

    spec before = ids
    for id in one.references.words() {
      invariant ids + _rest.remaining() == before + one.references.word_list()

      ids.push(id)
    }

    bounds.push(ids.size)
  }

  (ids, bounds)
}

// Gives each of these messages its parent if that's present, and returns the others' gaps.
// `parents` starts with that of message `first`.
fn settle(unsettled: [Unsettled], first: Int, present: Present, edit parents: [Node]) -> RunGaps {
  spec parentage = present.parentage()
  proved require first >= 0 and every one in unsettled { one.is_right(parentage.messages) }
  proved require every i, parent in parents {
    is_linked_or_unsettled(parentage, first + i, parent, unsettled)
  }

  claim result.are_right(parentage)
  claim every i, parent in parents { is_linked(parentage, first + i, parent, result.gaps) }

  (ids, bounds) = split_references(unsettled)
  nodes = present.find_all(ids)
  var found = RunGaps {}
  for k, Unsettled { message, .. } in unsettled {
    invariant found.are_right(parentage)
    invariant every i, parent in parents {
      is_linked(parentage, first + i, parent, found.gaps)
        or any left in k..unsettled.size { unsettled[left].message == first + i }
    }

    (start, end) = (bounds[k], bounds[k + 1])
    parent_at = parent_place(message, nodes[start..end], present)
    parents[message - first] = nodes[start + parent_at]
    if nodes[start + parent_at] != no_node { continue }

    gap = measure_gap(
      message,
      ids[start..end],
      nodes[start..end],
      parent_at,
      proof_only(parentage),
      edit found.missing,
    )
    found.gaps.push(gap)
  }

  found
}

// Returns where the last reference starts, in the line from `start` to `end`.
inline fn last_reference(text: [u8], start: Int, end: Int) -> Int {
  proved require 0 <= start <= end <= text.size and (start == 0 or text[start - 1] == '\n')
  proved require every at in start..end { text[at] >= ' ' or text[at] == '\t' }
  claim start <= result <= end and (result == start or is_blank(text[result - 1]))
  claim every at in result..end { text[at] > ' ' }

  if end >= 64 {
    separators = wide.mask64(text, end - 64, byte => byte <= ' ')
    proof highest_bit(separators)
    if separators != 0 { return end - separators.leading_zeros() }
  }

  var at = end
  while at > start and not is_blank(text[at - 1]) { at -= 1 }

  at
}

// Sets the parent of each message in a run, or `no_node` if that's missing, and returns the gaps.
// `references` has a line for each message, and a margin.
simd fn find_parents(
  references: [u8],
  first: Int,
  present: Present,
  edit parents: [Node],
) -> RunGaps {
  proved require 0 <= first <= present.collection.messages.size - parents.size
  proved require every message in present.collection.messages { message.is_well_formed() }
  proved require joined(references_of(present.collection.messages)[first..first + parents.size])
    .is_prefix_of(references)
  claim result.are_right(present.parentage())
  claim every i, parent in parents {
    is_linked(present.parentage(), first + i, parent, result.gaps)
  }

  spec messages = present.collection.messages
  spec parentage = present.parentage()
  spec own = references_of(messages)[first..first + parents.size]
  var unsettled = List<Unsettled>(), at = 0
  var lines = [references[..0]; group_size], last_ids = [references[..0]; group_size]
  for start in 0..parents.size by group_size {
    invariant every done in 0..min(start, parents.size) {
      is_linked_or_unsettled(parentage, first + done, parents[done], unsettled)
    }

    edit group = parents[start..].first_items(group_size)
    for i in 0..group.size {
      invariant at == joined(own[..start + i]).size
      invariant every done in 0..i {
        lines[done] == own[start + done]
          and is_last_id(last_ids[done], messages[first + start + done])
      }

      references.prefetch(at + 1024)
      references.prefetch(at + 1088)
      proof line_is_in_place(own, start + i, references)
      end = wide.find_far(references, at, byte => byte == '\n')
      lines[i] = references[at..end]
      id_start = last_reference(references, at, end)
      last_ids[i] = references[id_start..end]
      proof last_id_is_found(messages[first + start + i], id_start - at)
      at = end + 1
    }

    // The last reference is nearly always the parent, and then the rest of the line isn't read.
    present.find_group(last_ids[..group.size], edit group)
    spec earlier = unsettled
    for i in 0..group.size {
      invariant earlier.is_prefix_of(unsettled)
        and every one in unsettled { one.is_right(messages) }
      invariant every done in 0..i {
        is_linked_or_unsettled(parentage, first + start + done, group[done], unsettled)
      }

      message = Node(first + start + i)
      is_missing = (group[i] == no_node) & (lines[i].size > 0)
      if is_missing | present.is_own(message, group[i]) {
        unsettled.push(Unsettled { message, references: lines[i] })
      }
    }
  }

  settle(unsettled, first, present, edit parents)
}

// Returns the first message of each run, and then the count.
fn first_messages(runs: [(Int, Run)]) -> List<Int> {
  claim are_first_messages(result, runs)

  var firsts: List<Int> = [0]
  for k, (_, run) in runs { firsts.push(firsts[k] + run.count) }

  firsts
}

// Sets each message's parent, or `no_node` if it has none that's present, and returns each run's
// gaps. `buffers` has each segment's lines of references.
pub fn follow_references(
  runs: [(Int, Run)],
  buffers: [Buffer],
  present: Present,
  edit parents: [Node],
) -> List<RunGaps> {
  spec messages = present.collection.messages
  spec parentage = present.parentage()
  proved require every message in messages { message.is_well_formed() }
  proved require are_runs_of(runs, buffers, references_of(messages))
  proved require messages_in_runs(runs) == parents.size == messages.size
  claim every run in result { run.are_right(parentage) }
  claim every node, parent in parents {
    is_linked(parentage, node, parent, result.flat_map(run => run.gaps))
  }

  firsts = first_messages(runs)
  parallel.map_parts(edit parents, firsts, (k, edit part) => {
    (segment, run) = runs[k]
    find_parents(buffers[segment].bytes[run.references_start..], firsts[k], present, edit part)
  })
}
