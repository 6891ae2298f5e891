import ./helpers { Setup, case_of, output_of }

fn written(sketch: Str, show: Show, setup: Setup) -> Text {
  output_of(case_of(sketch), show, setup.tuning).0
}

const sample = "a:P, b<a:Q, c<b:R, d<b:PQ, e<a x y z:S, f<g:T, g<f:T"

test "side branches are indented, and the main one goes straight down" {
  expect written(sample, :trees, each(Setup.all)) == """
    Conversation 1
    skip a (covered by d)
    ├─ skip b (covered by d)
    │  ├─ read c
    │  read d
    missing x
    missing y
    missing z
    read e

    Conversation 2
    skip f (covered by g) (loop cut, replies to g)
    read g

    """
}

test "the list is in the order of the trees" {
  expect written(sample, :list, each(Setup.all)) == "c\nd\ne\ng\n"
}

test "conversations are numbered across many batches" {
  trees = written(List.filled_by(200, n => "m{n}").join(","), :trees, :tiny_batches)
  expect trees == List.filled_by(200, n => "Conversation {n + 1}\nread m{n}\n").join("\n")
}

test "the summary counts placeholders apart from messages" {
  expect output_of(case_of(sample), each(Show.all), each(Setup.all).tuning).1
    == "7 messages in 2 conversations: 4 to read, 3 missing, 1 loop cut"
}

test "identifiers of any size are drawn whole, even three to a row" {
  long = "x".repeat(each(63, 64, 65, 5000))
  expect written("a{long}<b{long}:P, b{long}<a{long}:P", :both, :normal)
    == "Conversation 1\nskip a{long} (covered by b{long}) (loop cut, replies to b{long})\n"
      + "read b{long}\n\nReading list\nb{long}\n"
}

test "a branch that's deeper than one vector of bars is drawn whole" {
  depth = 14
  var sketch: List<Text> = ["s0"]
  for level in 0..depth {
    // The main line of each fork has to be longer than all of its side branch.
    last = 2.pow(depth - level - 1) * 2 - 2
    sketch.push("s{level + 1}<s{level}")
    sketch.push("m{level}<s{level} {List.filled_by(last, n => "x{level}.{n}").join(" ")}")
  }

  expect written(sketch.join(","), :trees, :normal)
    .contains("\n{"│  ".repeat(depth - 1)}├─ read s{depth}\n")
}
