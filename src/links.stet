// Links each message to its parent, or to a placeholder if that's missing. Each step of that has
// its own module, and parentage.stet says what a parent is.
import ./case_file { Message }
import ./collection { Collection, Node, no_node, placeholder }
import ./copies { Copies }
import ./gaps { Gaps }
import ./heeding { link_emails_once }
import ./id_table { Namesake, is_namesake }
import ./parentage { are_ids_allowed, are_namesakes_copies, ids_of, parentage_of }
import ./placeholders { bridge_gaps }
import ./present { Present, is_found }
import ./references { follow_references }
import ./tuning { Tuning }

pub type LinkError = namesake(Namesake) | too_many_ids

// Adds the placeholders to the collection, and returns each node's parent, which may be `no_node`.
// The parents can form loops. With `copies`, at most one copy of each email has a parent.
pub fn resolve(edit collection: Collection, copies: Copies?, tuning: Tuning) -> List<Node> {
  proved require collection.can_be_linked() and collection.message_count < no_node
  proved require if copies is some(known) {
    known.emails.size == collection.message_count
      and are_namesakes_copies(collection.messages, copies)
  }

  claim (old collection.messages).is_prefix_of(collection.messages)
  claim if succeeds {
    parentage_of(old collection.messages, copies)
      .heeded(copies)
      .are_parents(result, ids_of(collection.messages))
  }

  // No namesake gets through without `copies`, no present message gets a placeholder, and no
  // missing one gets two.
  claim if succeeds {
    are_ids_allowed(ids_of(collection.messages), collection.message_count, copies is not none)
  }

  claim if fails LinkError.namesake(namesake) {
    copies is none and is_namesake(namesake, ids_of(old collection.messages))
  }

  spec messages = collection.messages
  runs = collection.runs()
  batches = collection.take_id_batches(tuning)
  buffers = collection.take_references()
  present = Present(collection, batches, copies, tuning) catch namesake {
    fail LinkError.namesake(namesake)
  }

  spec parentage = present.parentage()
  var parents = List.filled(collection.message_count, Node(0))
  run_gaps = follow_references(runs, buffers, present, edit parents)
  var gaps = Gaps(run_gaps, proof_only(parentage))
  if copies is some(known) {
    gaps = link_emails_once(edit parents, gaps, known, proof_only(parentage))
  }

  if parents.size + gaps.missing.size >= no_node { fail LinkError.too_many_ids }
  ids = bridge_gaps(edit parents, gaps, proof_only(parentage.heeded(copies)), tuning)
  collection.add_placeholders(ids, tuning)
  proof placeholders_are_added(messages, copies, parents, ids, collection.messages)
  parents
}

// What holds of the placeholders' identifiers still holds once they're nodes of `all`.
proof fn placeholders_are_added(
  messages: [Message],
  copies: Copies?,
  parents: [Node],
  ids: [[u8]],
  all: [Message],
) {
  require all == messages + ids.map(id => placeholder(id)), are_namesakes_copies(messages, copies)
  require ids.all_distinct(id => id), every id in ids { is_found(messages, id, no_node) }
  require parentage_of(messages, copies).heeded(copies).are_parents(parents, ids_of(messages) + ids)
  claim parentage_of(messages, copies).heeded(copies).are_parents(parents, ids_of(all))
  claim are_ids_allowed(ids_of(all), messages.size, copies is not none)

  prove ids_of(all) == ids_of(messages) + ids
}
