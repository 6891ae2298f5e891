// Runs every stage, from a case's messages to its trees and its reading list.
import parallel
import ./collection { BadInput, Collection, Node, no_node }
import ./cover { Verdict, judge }
import ./forest { Forest }
import ./layout { Row }
import ./links
import ./roots { find_roots }
import ./tuning { Tuning }

// `verdicts` has one for each row.
pub data Rebuilt {
  collection: Collection,
  parents: List<Node>,
  rows: List<Row>,
  verdicts: List<Verdict>,
}

fn explain(error: links.LinkError, collection: Collection) -> Text {
  match error {
    :too_many_ids =>
      "there are more than {Int(no_node - 1).with_commas()} messages and missing references"
    :repeated_id(repeat) => {
      first = collection.line_of(repeat.first)
      again = collection.line_of(repeat.again)
      "line {again}: the message at line {first} already has this identifier"
    }
  }
}

pub fn rebuild(take collection: Collection, tuning: Tuning) -> Rebuilt {
  parents = links.resolve(edit collection, tuning) catch error {
    fail BadInput { message: explain(error, collection) }
  }

  forest = Forest(parents, find_roots(parents, tuning), tuning)
  batches = parallel.filled_by(forest.batch_count(), batch => forest.rows(batch))
  verdicts = parallel.map(batches, rows => judge(rows, collection, tuning)).flatten()
  Rebuilt { collection, parents, rows: batches.flatten(), verdicts }
}
