// Runs every stage, from a case file's bytes to its trees and its reading list.
import ./cover { Verdict, judge }
import ./forest { Forest }
import ./links { Links, no_node }
import ./messages { Message, line_number }
import ./roots { find_roots }
import ./tuning { Tuning }

// `verdicts` has one for each of the forest's rows.
pub data Rebuilt { links: Links, forest: Forest, verdicts: List<Verdict> }

pub data BadInput { message: Text }

fn explain(error: links.LinkError, input: [u8], parsed: [Message]) -> Text {
  match error {
    :too_many_ids =>
      "there are more than {Int(no_node - 1).with_commas()} messages and missing references"
    :repeated_id(repeat) => {
      first = line_number(input, parsed[repeat.first].offset)
      again = line_number(input, parsed[repeat.again].offset)
      "line {again}: the message at line {first} already has this identifier"
    }
  }
}

pub fn rebuild(input: [u8], tuning: Tuning) -> Rebuilt {
  from input

  parsed = messages.parse(input, tuning) catch bad {
    fail BadInput { message: "line {line_number(input, bad.offset)}: {bad.problem.explanation}" }
  }

  linked = links.resolve(parsed, tuning) catch error {
    fail BadInput { message: explain(error, input, parsed) }
  }

  trees = Forest(linked.parents, find_roots(linked.parents, tuning), tuning)
  verdicts = judge(trees, parsed, tuning)
  Rebuilt { links: linked, forest: trees, verdicts }
}
