// What a message's parent is, as README.md describes it. This is only for claims, and is never run.
import ./case_file { Message }
import ./collection { Node, no_node }
import ./copies { Copies, Email, email_of }

pub spec fn ids_of(messages: [Message]) -> List<List<u8>> { messages.map(message => message.id) }

// Whether an identifier is that of a message, or of another copy of its email.
pub spec fn is_own_id(messages: [Message], copies: Copies?, node: Int, id: [u8]) -> Bool {
  any other, message in messages {
    message.id == id and email_of(copies, other) == email_of(copies, node)
  }
}

// What a message replies to: its last reference that isn't its own, or else just its last.
pub spec fn parent_id(messages: [Message], copies: Copies?, node: Int) -> List<u8>? {
  references = (try messages.get(node)).reference_list()
  last = references.find_last_where(id => not is_own_id(messages, copies, node, id))
  references.get(last else references.size - 1)
}

// A case's messages, and the identifier that each one replies to.
pub spec data Parentage { messages: List<Message>, parent_ids: List<List<u8>?> }

pub spec fn parentage_of(messages: [Message], copies: Copies?) -> Parentage {
  parent_ids = range_list(0, messages.size).map(node => parent_id(messages, copies, node))
  Parentage { messages, parent_ids }
}

// Whether a message is the first copy of its email that has references.
pub spec fn Parentage.is_first_referrer(self, emails: [Email], node: Int) -> Bool {
  0 <= node < @parent_ids.size <= emails.size
    and @parent_ids[node] is not none
    and every earlier in 0..node {
      emails[earlier] != emails[node] or @parent_ids[earlier] is none
    }
}

// Only the references of an email's first referrer are heeded. Its other copies reply to nothing.
pub spec fn Parentage.heeded(self, copies: Copies?) -> Parentage {
  known = copies else return self
  parent_ids = range_list(0, @parent_ids.size).map(node => {
    if @is_first_referrer(known.emails, node) { @parent_ids[node] } else { none }
  })

  Parentage { messages: @messages, parent_ids }
}

// Rule 4: a message's parent is the node that it replies to, if there is one. `ids` has each node's
// identifier.
pub spec fn Parentage.are_parents(self, parents: [Node], ids: [[u8]]) -> Bool {
  @parent_ids.size <= parents.size == ids.size
    and parents.size < no_node
    and (every parent in parents { parent == no_node or parent < parents.size })
    and every node, id in @parent_ids { ids.get(parents[node]) == id }
}

pub spec fn are_namesakes_copies(messages: [Message], copies: Copies?) -> Bool {
  every node, message in messages {
    every other in 0..node {
      messages[other].id != message.id or email_of(copies, other) == email_of(copies, node)
    }
  }
}

// Whether no node is a namesake of an earlier one, unless it's a message and copies are allowed.
pub spec fn are_ids_allowed(ids: [[u8]], message_count: Int, with_copies: Bool) -> Bool {
  every node, id in ids {
    (with_copies and node < message_count) or every earlier in 0..node { ids[earlier] != id }
  }
}

pub proof fn parent_id_is_at(messages: [Message], copies: Copies?, node: Int, last: Int) {
  require 0 <= node < messages.size, 0 <= last < messages[node].reference_list().size
  require every id in messages[node].reference_list()[last + 1..] {
    is_own_id(messages, copies, node, id)
  }

  require not is_own_id(messages, copies, node, messages[node].reference_list()[last])
    or (last == messages[node].reference_list().size - 1
      and every id in messages[node].reference_list() { is_own_id(messages, copies, node, id) })
  claim parentage_of(messages, copies).parent_ids[node] == messages[node].reference_list()[last]
}

// Giving the placeholders their emails doesn't change what any message replies to.
pub proof fn later_emails_change_nothing(messages: [Message], before: Copies, after: Copies) {
  require messages.size <= before.emails.size, before.emails.is_prefix_of(after.emails)
  claim parentage_of(messages, before).heeded(before) == parentage_of(messages, after).heeded(after)

  prove every node, message in messages {
    every id in message.reference_list() {
      is_own_id(messages, before, node, id) == is_own_id(messages, after, node, id)
    }
  }

  prove parentage_of(messages, before) == parentage_of(messages, after)
}
