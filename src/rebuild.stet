// Runs the stages that need the whole case, from its messages to its conversations.
import ./climbing { are_nodes, are_roots }
import ./collection { BadInput, Collection, Node, no_node }
import ./copies { Copies, email_of, name_of }
import ./forest { Forest }
import ./layout { Row, are_nested }
import ./links
import ./parentage { are_ids_allowed, ids_of, later_emails_change_nothing, parentage_of }
import ./roots { find_roots }
import ./tuning { Tuning }
import ./word_for_word { find_word_for_word }

// The order of the reading list. A word-for-word copy doesn't add to what a listed message covers.
pub type Order = as_in_trees | most_first(is_word_for_word: List<Bool>)

// The forest is made of emails. Without `copies`, each node is one, and has the same number.
pub type Rebuilt {
  pub readonly collection: Collection,
  pub readonly copies: Copies?,
  pub readonly parents: List<Node>,
  pub readonly forest: Forest,
  pub readonly order: Order,
}
  // Only copies share an identifier, and a message's parent is the node that it names, unless its
  // references are ignored.
  claim are_ids_allowed(
    ids_of(@collection.messages),
    @collection.message_count,
    @copies is not none,
  )
  claim parentage_of(@collection.messages[..@collection.message_count], @copies)
    .heeded(@copies)
    .are_parents(@parents, ids_of(@collection.messages))
  // The forest is made of those parents, with each loop cut at its lowest email.
  claim if @copies is some(known) {
    known.are_email_parents(@forest.parents, @parents)
  } else {
    @forest.parents == @parents
  }
  claim are_roots(@forest.parents, @forest.node_roots)
  // Every node is in a batch.
  claim every node in 0..@parents.size {
    @forest.node_batches.get(email_of(@copies, node)) is some(batch)
      and 0 <= batch < @forest.firsts.size - 1
  }

pub spec fn Rebuilt.batch_of(self, node: Int) -> Int? {
  @forest.node_batches.get(email_of(@copies, node))
}

pub spec fn Rebuilt.name_of(self, node: Int) -> List<u8> { name_of(@collection, @copies, node) }

fn explain(error: links.LinkError, collection: Collection) -> Text {
  match error {
    :too_many_ids =>
      "there are more than {Int(no_node - 1).with_commas()} messages and missing references"
    :namesake(namesake) => {
      lines = collection.message_lines()
      (first, again) = (lines[namesake.first], lines[namesake.again])
      "line {again}: the message at line {first} already has this identifier. "
        + "If they're copies of one email, use --copies"
    }
  }
}

fn forest_of(parents: [Node], tuning: Tuning) -> Forest {
  proved require are_nodes(parents)
  claim result.parents == parents and are_roots(parents, result.node_roots)

  Forest(parents, find_roots(parents, tuning), tuning)
}

pub fn rebuild(
  take collection: Collection,
  tuning: Tuning,
  with_copies: Bool = false,
  most_first: Bool = false,
) -> Rebuilt {
  proved require collection.can_be_linked()
  claim if succeeds {
    result.collection.messages[..result.collection.message_count] == old collection.messages
      and (result.copies is not none) == with_copies
  }

  if collection.message_count >= no_node {
    fail BadInput { message: explain(:too_many_ids, collection) }
  }

  var copies = if with_copies { some(Copies(collection, tuning)) } else { none }
  order: Order = if not most_first {
    :as_in_trees
  } else if copies is some(known) {
    :most_first(find_word_for_word(collection, known))
  } else {
    :most_first(List.filled(collection.message_count, false))
  }

  parents = links.resolve(edit collection, copies, tuning) catch error {
    fail BadInput { message: explain(error, collection) }
  }

  forest = if edit copies is some(known) {
    spec before = known
    known.add_placeholders(parents.size)
    proof later_emails_change_nothing(
      collection.messages[..collection.message_count],
      before,
      known,
    )
    forest_of(known.email_parents(parents), tuning)
  } else {
    forest_of(parents, tuning)
  }

  Rebuilt { collection, copies, parents, forest, order }
}

// Rule 3: each node in a batch has exactly one row, where it belongs, and no other has any.
pub spec fn Rebuilt.are_rows_of(self, batch: Int, rows: [Row]) -> Bool {
  known = @copies else return @forest.are_rows_of(batch, rows)
  are_nested(rows)
    and rows.all_distinct(row => row.node)
    and (every node in 0..@parents.size {
      @batch_of(node) != batch or any row in rows { row.node == node }
    })
    and every at, row in rows {
      email = email_of(@copies, row.node)
      @batch_of(row.node) == batch
        and known.is_in_place(rows, at, @forest.parents[email], @forest.node_roots[email] == email)
    }
}

// Returns a row for each message and placeholder in a batch.
pub fn Rebuilt.rows(self, batch: Int) -> List<Row> {
  claim @are_rows_of(batch, result)

  email_rows = @forest.rows(batch)
  if @copies is some(known) { known.expand(email_rows) } else { email_rows }
}

// Returns the reference that names the parent of a node's email, as it was written.
pub fn Rebuilt.parent_id(self, node: Node) -> [u8] {
  known = @copies else return @collection.id(@parents[node])
  @collection.id(known.reference_of(known.emails[node], @parents))
}
