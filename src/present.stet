// Looks up the messages that are present, by their identifiers.
import ./case_file { Message }
import ./collection { Collection, Node, no_node }
import ./copies { Copies, email_of }
import ./id_table { Batch, IdTable, Namesake, hashes_in, is_first, is_namesake }
import ./parentage { Parentage, are_namesakes_copies, ids_of, parentage_of }
import ./segment { hashes_of }
import ./tuning { Tuning, hash_of }

// How many identifiers are looked up together.
pub const group_size = 64

// Whether `node` is a message with this identifier, or is `no_node` and there's no such message.
pub spec fn is_found(messages: [Message], id: [u8], node: Node) -> Bool {
  if node == no_node {
    every message in messages { message.id != id }
  } else {
    node < messages.size and messages[node].id == id
  }
}

pub type Present {
  pub readonly collection: read Collection,
  pub readonly copies: read Copies?,
  index: IdTable,
  tuning: Tuning,
}
  claim @collection.messages.size < no_node and are_namesakes_copies(@collection.messages, @copies)
  claim if @copies is some(known) { known.emails.size == @collection.messages.size }
  claim every message in @collection.messages {
    any node, first in @collection.messages {
      first.id == message.id and @index.has(hash_of(message.id, @tuning.hash_mask), Node(node))
    }
  }
  claim every hash: u64 {
    every node: Node {
      if @index.has(hash, node) { node < @collection.messages.size }
    }
  }

// Indexes the collection's batches of identifiers. Without `copies`, it fails if there's a
// namesake.
pub fn Present.new(
  collection: Collection,
  take batches: List<Batch>,
  copies: Copies?,
  tuning: Tuning,
) -> Present {
  proved require collection.messages.size < no_node
  proved require hashes_in(batches) == hashes_of(collection.messages, tuning.hash_mask)
  proved require if copies is some(known) {
    known.emails.size == collection.messages.size
      and are_namesakes_copies(collection.messages, copies)
  }

  claim if succeeds {
    identical(result.collection, collection) and identical(result.copies, copies)
  }

  claim if fails Namesake(namesake) {
    copies is none and is_namesake(namesake, ids_of(collection.messages))
  }

  index = IdTable(
    batches,
    proof_only(ids_of(collection.messages)),
    (first, second) => collection.id(first) == collection.id(second),
  )
  if copies is none and index.first_namesake is some(namesake) { fail namesake }

  proof firsts_are_indexed(index, collection.messages, tuning.hash_mask)
  Present { collection, copies, index, tuning }
}

pub spec fn Present.parentage(self) -> Parentage { parentage_of(@collection.messages, @copies) }

// Whether what a reference leads to is the message itself, or another copy of its email.
pub inline fn Present.is_own(self, message: Node, found: Node) -> Bool {
  proved require message < @collection.messages.size
  proved require found == no_node or found < @collection.messages.size
  claim result == (found != no_node and email_of(@copies, found) == email_of(@copies, message))
  claim never panics

  known = @copies else return found == message
  found != no_node and known.emails[found] == known.emails[message]
}

fn Present.find(self, id: [u8]) -> Node? {
  proved require not id.has('\n')
  claim result != no_node and is_found(@collection.messages, id, result else no_node)

  @index.start(@tuning.hash(id)).finish(node => @collection.has_id(node, id))
}

// Sets `found` to what `find` returns for each identifier, or else to `no_node`. A lookup waits for
// memory three times: for the bucket, the record's address and its bytes. This takes each step for
// all the identifiers, so those waits overlap.
pub simd fn Present.find_group(self, ids: [[u8]], edit found: [Node]) {
  require found.size == ids.size, ids.size <= group_size
  proved require every id in ids { not id.has('\n') }
  claim every i in 0..ids.size { is_found(@collection.messages, ids[i], found[i]) }

  var lookups = [@index.start(0); group_size]
  for i, id in ids {
    invariant every done in 0..i {
      every node: Node {
        lookups[done].has(node) == @index.has(hash_of(ids[done], @tuning.hash_mask), node)
      }
    }

    lookups[i] = @index.start(@tuning.hash(id))
  }

  for i in 0..ids.size {
    invariant every done in 0..i {
      found[done] != no_node or is_found(@collection.messages, ids[done], no_node)
    }

    found[i] = lookups[i].finish(_ => true) else no_node
    @collection.prefetch_address(found[i])
  }

  for i, id in ids {
    if found[i] == no_node { continue }
    bytes = @collection.bytes_from(found[i])
    bytes.prefetch(0)
    bytes.prefetch(id.size)
  }

  for i, id in ids {
    if found[i] != no_node and not @collection.has_id(found[i], id) {
      found[i] = @find(id) else no_node
    }
  }
}

pub fn Present.find_all(self, ids: [[u8]]) -> List<Node> {
  proved require every id in ids { not id.has('\n') }
  claim result.size == ids.size
    and every i, id in ids { is_found(@collection.messages, id, result[i]) }

  var found = List.filled(ids.size, no_node)
  for k in 0..ids.size.ceil_div(group_size) {
    @find_group(ids.chunk_up_to(k, group_size), edit found.chunk_up_to(k, group_size))
  }

  found
}

proof fn firsts_are_indexed(index: IdTable, messages: [Message], mask: u64) {
  require index.is_index_of(ids_of(messages), hashes_of(messages, mask))
  claim every message in messages {
    any node, first in messages {
      first.id == message.id and index.has(hash_of(message.id, mask), Node(node))
    }
  } by {
    prove is_first(ids_of(messages), ids_of(messages).find(message.id) else 0)
  }
}
