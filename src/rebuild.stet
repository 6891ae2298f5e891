// Runs the stages that need the whole case, from its messages to its conversations.
import ./climbing { are_roots }
import ./collection { BadInput, Collection, Node, no_node }
import ./forest { Forest }
import ./links { are_parents, ids_of }
import ./roots { find_roots }
import ./tuning { Tuning }

pub type Rebuilt {
  pub readonly collection: Collection,
  pub readonly parents: List<Node>,
  pub readonly forest: Forest,
}
  // Each identifier is one node's, and each message's parent is the node that it names.
  claim ids_of(@collection.messages).all_distinct(id => id)
  claim are_parents(
    @parents,
    @collection.messages[..@collection.message_count],
    ids_of(@collection.messages),
  )
  // The forest is made of those parents, with each loop cut at its lowest node.
  claim @forest.parents == @parents and are_roots(@parents, @forest.node_roots)

fn explain(error: links.LinkError, collection: Collection) -> Text {
  match error {
    :too_many_ids =>
      "there are more than {Int(no_node - 1).with_commas()} messages and missing references"
    :repeated_id(repeat) => {
      lines = collection.message_lines()
      (first, again) = (lines[repeat.first], lines[repeat.again])
      "line {again}: the message at line {first} already has this identifier"
    }
  }
}

pub fn rebuild(take collection: Collection, tuning: Tuning) -> Rebuilt {
  proved require collection.can_be_linked()
  claim if succeeds {
    result.collection.messages[..result.collection.message_count] == old collection.messages
  }

  parents = links.resolve(edit collection, none, tuning) catch error {
    fail BadInput { message: explain(error, collection) }
  }

  forest = Forest(parents, find_roots(parents, tuning), tuning)
  Rebuilt { collection, parents, forest }
}
