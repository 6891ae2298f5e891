// Makes a placeholder for each missing message, and gives it a parent.
import ./collection { Node, no_node }
import ./gaps { Gap, Gaps, is_word, missing_in }
import ./id_table { first_mentions }
import ./parentage { Parentage, ids_of }
import ./present { is_found }
import ./tuning { Tuning, lookahead }

// Bridges each gap with placeholders, and returns their identifiers. If messages disagree about a
// placeholder's parent, the first one wins, so this goes in order. The lookups, which cost far
// more, are done on all cores first.
pub fn bridge_gaps(
  edit parents: List<Node>,
  gaps: Gaps,
  parentage: ProofOnly<Parentage>,
  tuning: Tuning,
) -> List<[u8]> {
  proved require gaps.can_be_bridged(parents, parentage)
  proved require parents.size + gaps.missing.size < no_node
  claim parentage.are_parents(parents, ids_of(parentage.messages) + result)
  claim result.all_distinct(id => id) and every id in result { gaps.missing.has(id) }
  claim every id in result { is_word(id) and is_found(parentage.messages, id, no_node) }
  from gaps

  mentions = first_mentions(gaps.missing, tuning)
  var ids = List<[u8]>(), placeholders = List.filled(gaps.missing.size, no_node), gap_start = 0
  var latest_gaps = List.filled(gaps.missing.size, -1)  // the last gap that came to each identifier
  for k, gap in gaps.all {
    invariant gap_start == missing_in(gaps.all[..k]).size and ids.size <= gap_start
    invariant are_placeholders(placeholders, gaps.missing, ids, parentage.messages.size)
    invariant every latest in latest_gaps { latest < k }

    if gaps.all.get(k + lookahead) is some(later) { parents.prefetch(later.message) }
    var child = gap.message
    for step, mention in mentions[gap_start..gap_start + gap.size] {
      invariant are_bridged(parents, parentage, ids, gaps.all, k)
      invariant if step == 0 {
        child == gap.message and every latest in latest_gaps { latest < k }
      } else {
        child >= parentage.messages.size and parents[gap.message] != no_node
      }

      // This goes back along the line, so a repeated reference counts only at its last place.
      if latest_gaps[mention] == k { continue }
      latest_gaps[mention] = k

      // A line that agrees with an earlier one may go further back, so only a disagreement ends it.
      if parents[child] != no_node and parents[child] != placeholders[mention] { break }
      if placeholders[mention] == no_node {
        placeholders[mention] = Node(parents.size)
        ids.push(gaps.missing[mention])
        parents.push(no_node)
      }

      parents[child] = placeholders[mention]
      child = placeholders[mention]
    }

    if parents[child] == no_node { parents[child] = gap.ancestor }
    gap_start += gap.size
  }

  ids
}

// Whether each placeholder so far is noted at the first mention of its identifier, and only there.
spec fn are_placeholders(
  placeholders: [Node],
  missing: [[u8]],
  ids: [[u8]],
  message_count: Int,
) -> Bool {
  placeholders.size == missing.size
    and (every mention, node in placeholders {
      node == no_node or ids.get(node - message_count) == missing[mention]
    })
    and every at, id in ids {
      missing.find(id) is some(mention) and placeholders[mention] == message_count + at
    }
}

// Whether each message has its parent, unless it's waiting in a gap from `next` on.
spec fn are_bridged(
  parents: [Node],
  parentage: Parentage,
  ids: [[u8]],
  gaps: [Gap],
  next: Int,
) -> Bool {
  parents.size == parentage.messages.size + ids.size
    and (every parent in parents { parent == no_node or parent < parents.size })
    and parentage.parent_ids.size == parentage.messages.size
    and every node, id in parentage.parent_ids {
      parent = parents[node]
      if parent == no_node {
        id is none or any k in max(next, 0)..gaps.size { gaps[k].message == node }
      } else if parent < parentage.messages.size {
        id == parentage.messages[parent].id
      } else {
        id == ids[parent - parentage.messages.size]
      }
    }
}
