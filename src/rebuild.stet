// Runs the stages that need the whole case, from its messages to its conversations.
import ./climbing { are_roots }
import ./collection { BadInput, Collection, Node, no_node }
import ./copies { Copies }
import ./forest { Forest }
import ./layout { Row }
import ./links { are_parents, ids_of }
import ./roots { find_roots }
import ./tuning { Tuning }

// The forest is made of emails. Without `copies`, each node is one, and has the same number.
pub type Rebuilt {
  pub readonly collection: Collection,
  pub readonly copies: Copies?,
  pub readonly parents: List<Node>,
  pub readonly forest: Forest,
}
  // Each identifier is one node's, and each message's parent is the node that it names.
  claim ids_of(@collection.messages).all_distinct(id => id)
  claim are_parents(
    @parents,
    @collection.messages[..@collection.message_count],
    ids_of(@collection.messages),
  )
  // The forest is made of those parents, with each loop cut at its lowest node.
  claim @forest.parents == @parents and are_roots(@parents, @forest.node_roots)

fn explain(error: links.LinkError, collection: Collection) -> Text {
  match error {
    :too_many_ids =>
      "there are more than {Int(no_node - 1).with_commas()} messages and missing references"
    :repeated_id(repeat) => {
      lines = collection.message_lines()
      (first, again) = (lines[repeat.first], lines[repeat.again])
      "line {again}: the message at line {first} already has this identifier. "
        + "If they're copies of one email, use --copies"
    }
  }
}

fn forest_of(parents: [Node], tuning: Tuning) -> Forest {
  Forest(parents, find_roots(parents, tuning), tuning)
}

pub fn rebuild(take collection: Collection, tuning: Tuning, with_copies: Bool = false) -> Rebuilt {
  proved require collection.can_be_linked()
  claim if succeeds {
    result.collection.messages[..result.collection.message_count] == old collection.messages
  }

  if collection.message_count >= no_node {
    fail BadInput { message: explain(:too_many_ids, collection) }
  }

  var copies = if with_copies { some(Copies(collection, tuning)) } else { none }
  parents = links.resolve(edit collection, copies, tuning) catch error {
    fail BadInput { message: explain(error, collection) }
  }

  forest = if edit copies is some(known) {
    known.add_placeholders(parents.size)
    forest_of(known.email_parents(parents), tuning)
  } else {
    forest_of(parents, tuning)
  }

  Rebuilt { collection, copies, parents, forest }
}

// Returns a row for each message and placeholder in a batch.
pub fn Rebuilt.rows(self, batch: Int) -> List<Row> {
  email_rows = @forest.rows(batch)
  if @copies is some(known) { known.expand(email_rows) } else { email_rows }
}

// Returns the last reference of a node's email, as it was written.
pub fn Rebuilt.parent_id(self, node: Node) -> [u8] {
  known = @copies else return @collection.id(@parents[node])
  @collection.id(known.reference_of(known.emails[node], @parents))
}
