// Runs every stage, from a case's messages to its trees and its reading list.
import ./collection { BadInput, Collection }
import ./cover { Verdict, judge }
import ./forest { Forest }
import ./links { Links, no_node }
import ./roots { find_roots }
import ./tuning { Tuning }

// `verdicts` has one for each of the forest's rows.
pub data Rebuilt { links: Links, forest: Forest, verdicts: List<Verdict> }

fn explain(error: links.LinkError, collection: Collection) -> Text {
  match error {
    :too_many_ids =>
      "there are more than {Int(no_node - 1).with_commas()} messages and missing references"
    :repeated_id(repeat) => {
      first = collection.line_of(repeat.first)
      again = collection.line_of(repeat.again)
      "line {again}: the message at line {first} already has this identifier"
    }
  }
}

pub fn rebuild(collection: Collection, tuning: Tuning) -> Rebuilt {
  from collection

  parsed = collection.messages()
  linked = links.resolve(parsed, tuning) catch error {
    fail BadInput { message: explain(error, collection) }
  }

  trees = Forest(linked.parents, find_roots(linked.parents, tuning), tuning)
  verdicts = judge(trees, parsed, tuning)
  Rebuilt { links: linked, forest: trees, verdicts }
}
