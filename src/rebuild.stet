// Runs the stages that need the whole case, from its messages to its conversations.
import ./collection { BadInput, Collection, Node, no_node }
import ./forest { Forest }
import ./links
import ./roots { find_roots }
import ./tuning { Tuning }

pub data Rebuilt { collection: Collection, parents: List<Node>, forest: Forest }

fn explain(error: links.LinkError, collection: Collection) -> Text {
  match error {
    :too_many_ids =>
      "there are more than {Int(no_node - 1).with_commas()} messages and missing references"
    :repeated_id(repeat) => {
      first = collection.line_of(repeat.first)
      again = collection.line_of(repeat.again)
      "line {again}: the message at line {first} already has this identifier"
    }
  }
}

pub fn rebuild(take collection: Collection, tuning: Tuning) -> Rebuilt {
  proved require collection.can_be_linked()

  parents = links.resolve(edit collection, tuning) catch error {
    fail BadInput { message: explain(error, collection) }
  }

  forest = Forest(parents, find_roots(parents, tuning), tuning)
  Rebuilt { collection, parents, forest }
}
