// Chooses which copy's references count for each email: those of its first copy that has any.
import ./collection { Node, no_node }
import ./copies { Copies }
import ./gaps { Gap, Gaps, is_linked, missing_in }
import ./parentage { Parentage }

// Returns whether each message's references count.
fn find_heeded(
  parents: [Node],
  gaps: [Gap],
  copies: Copies,
  parentage: ProofOnly<Parentage>,
) -> List<Bool> {
  proved require parents.size == parentage.parent_ids.size == copies.emails.size
  proved require every gap in gaps { gap.is_right(parentage) }
  proved require every node, parent in parents { is_linked(parentage, node, parent, gaps) }

  claim result.size == parentage.parent_ids.size
  claim every node, is_heeded in result {
    is_heeded == parentage.is_first_referrer(copies.emails, node)
  }

  var has_references = parents.map(parent => parent != no_node)
  for k, gap in gaps {
    invariant every node, has_any in has_references {
      has_any == (parents[node] != no_node or any done in gaps[..k] { done.message == node })
    }

    has_references[gap.message] = true
  }

  var is_heeded = List<Bool>(), is_settled = List.filled(copies.email_count(), false)
  for message, email in copies.emails {
    invariant is_heeded.size == message and every done in 0..message {
      is_heeded[done] == parentage.is_first_referrer(copies.emails, done)
    }

    invariant every other, settled in is_settled {
      settled == any done in 0..message { copies.emails[done] == other and has_references[done] }
    }

    is_heeded.push(has_references[message] and not is_settled[email])
    if has_references[message] { is_settled[email] = true }
  }

  is_heeded
}

// Unlinks the copies whose references are ignored. The gaps that are left go in the order of their
// emails, since an email stands where its first copy does, whichever one has its references.
pub fn link_emails_once(
  edit parents: [Node],
  gaps: Gaps,
  copies: Copies,
  parentage: ProofOnly<Parentage>,
) -> Gaps {
  proved require parentage.messages.size == copies.emails.size
    and gaps.can_be_bridged(parents, parentage)
  claim result.can_be_bridged(parents, parentage.heeded(copies))

  is_heeded = find_heeded(parents, gaps.all, copies, parentage)
  for message in 0..parents.size {
    if not is_heeded[message] { parents[message] = no_node }
  }

  var positions =
    List.filled_by(gaps.all.size, k => Int(k)).filter(k => is_heeded[gaps.all[k].message])
  positions.sort_by_int(k => copies.emails[gaps.all[k].message])
  kept = gaps.pick(positions)
  proof heeded_are_linked(parentage, copies, old parents, gaps, parents, kept)
  kept
}

proof fn heeded_are_linked(
  parentage: Parentage,
  copies: Copies,
  parents: [Node],
  gaps: Gaps,
  kept_parents: [Node],
  kept_gaps: Gaps,
) {
  require gaps.can_be_bridged(parents, parentage),
    kept_gaps.missing == missing_in(kept_gaps.all),
    kept_parents.size == parents.size
  require every node, parent in kept_parents {
    parent == if parentage.is_first_referrer(copies.emails, node) { parents[node] } else { no_node }
  }

  require every gap in kept_gaps.all {
    gap.is_right(parentage) and parentage.is_first_referrer(copies.emails, gap.message)
  }

  require every gap in gaps.all {
    if parentage.is_first_referrer(copies.emails, gap.message) {
      any kept in kept_gaps.all { kept.message == gap.message }
    }
  }

  claim kept_gaps.can_be_bridged(kept_parents, parentage.heeded(copies))
}
