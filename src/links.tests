import ./helpers { Setup, case_of }
import ./collection { Collection }

// Describes each node as "child>parent".
fn linked(sketch: Str, setup: Setup) -> Text {
  collection = Collection.of(case_of(sketch), setup.tuning)
  parsed = collection.messages()
  links = resolve(parsed, setup.tuning)
  List
    .filled_by(links.ids.size, node => {
      parent = links.parents[node]
      parent_id = if parent == no_node { "" } else { links.ids[parent].utf8_lossy() }
      "{links.ids[node].utf8_lossy()}>{parent_id}"
    })
    .join(" ")
}

test "the parent is the last reference, wherever it is in the input" {
  expect linked("c<a b, a, b<a, d<lost a", each(Setup.all)) == "c>b a> b>a d>a"
}

test "replies to the same missing message share its placeholder" {
  expect linked("a<x, b<y, c<x", each(Setup.all)) == "a>x b>y c>x x> y>"
}

test "placeholders bridge a gap to the nearest message that's present" {
  expect linked("a, b<lost a x y", each(Setup.all)) == "a> b>y y>x x>a"
}

test "the first message that gives a placeholder a parent wins" {
  expect linked("a, b<x, c<a x, d<y x", each(Setup.all)) == "a> b>x c>x d>x x>a"
}

test "loops are left as they are" {
  expect linked("a<a, b<x y x", each(Setup.all)) == "a>a b>x x>y y>x"
}

test "the earliest repeated identifier is refused" {
  expect linked("a, b, b, a", each(Setup.all)) fails LinkError.repeated_id(Repeat {
    first: 1,
    again: 2,
  })
}
