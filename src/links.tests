import ./helpers { Setup, case_of }

// Describes each node as "child>parent".
fn linked(sketch: Str, setup: Setup, with_copies: Bool = false) -> Text {
  var collection = Collection.of(case_of(sketch), setup.tuning)
  copies = if with_copies { some(Copies(collection, setup.tuning)) } else { none }
  parents = resolve(edit collection, copies, setup.tuning)
  List
    .filled_by(parents.size, node => {
      parent_id = if parents[node] == no_node {
        ""
      } else {
        collection.id(parents[node]).utf8_lossy()
      }

      "{collection.id(Node(node)).utf8_lossy()}>{parent_id}"
    })
    .join(" ")
}

test "the parent is the last reference, wherever it is in the input" {
  expect linked("c<a b, a, b<a, d<lost a", each(Setup.all)) == "c>b a> b>a d>a"
}

test "replies to the same missing message share its placeholder" {
  expect linked("a<x, b<y, c<x", each(Setup.all)) == "a>x b>y c>x x> y>"
}

test "placeholders bridge a gap to the nearest message that's present" {
  expect linked("a, b<lost a x y", each(Setup.all)) == "a> b>y y>x x>a"
}

test "the first message that gives a placeholder a parent wins" {
  expect linked("a, b<x, c<a x, d<y x", each(Setup.all)) == "a> b>x c>x d>x x>a"
}

test "loops are left as they are" {
  expect linked("a<a, b<y x, c<x y", each(Setup.all)) == "a>a b>x c>y x>y y>x"
}

test "a message's own identifier is ignored at the end of its line, and so are its repeats" {
  expect linked("a, b<a b b, c<a c x c, d<d d, e<a e y", each(Setup.all))
    == "a> b>a c>x d>d e>y x>a y>e"
}

test "so are its copies', but one that's only earlier in the line still counts" {
  expect linked("a, b@bo, c<a b x b c@bo, d@cy, e<a d y e@cy", each(Setup.all), with_copies: true)
    == "a> b> c>x d> e>y x>a y>d"
}

test "the earliest namesake is refused" {
  expect linked("a, b, b, a", each(Setup.all)) fails LinkError.namesake(Namesake {
    first: 1,
    again: 2,
  })
}

test "references are taken from the end, whatever their size and the blanks between them" {
  long = "x".repeat(each(1, 63, 64, 65, 200))
  expect linked("a, {long}<a, b<a \t {long}, c<{long}\ta, d<{long}\t{long}y", each(Setup.all))
    == "a> {long}>a b>{long} c>a d>{long}y {long}y>{long}"
}

test "an email has the references of its first copy that has any, and the others get no placeholders" {
  expect linked("a, b, b<a, b<x, c<y, c<a", each(Setup.all), with_copies: true)
    == "a> b> b>a b> c>y c> y>"
}

test "an email's first copy sets its turn to make placeholders and give them parents" {
  expect linked("a, b<s m, c<z, a<r m", each(Setup.all), with_copies: true)
    == "a> b>m c>z a>m m>r r> z>"
}
