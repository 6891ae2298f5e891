import ./collection { Collection }
import ./helpers { Setup, case_of }

fn written(sketch: Str, show: Show, setup: Setup) -> Text {
  collection = Collection.of(case_of(sketch), setup.tuning)
  var out = List<u8>()
  write(rebuild.rebuild(collection, setup.tuning), show, setup.tuning, piece => out.extend(piece))
  out.utf8_lossy()
}

const sample = "a:P, b<a:Q, c<b:R, d<b:PQ, e<a x y z:S, f<g:T, g<f:T"

test "side branches are indented, and the main one goes straight down" {
  expect written(sample, :trees, each(Setup.all)) == """
    Conversation 1
    skip a (covered by d)
    ├─ skip b (covered by d)
    │  ├─ read c
    │  read d
    missing x
    missing y
    missing z
    read e

    Conversation 2
    skip f (covered by g) (loop cut, replies to g)
    read g

    """
}

test "the list is in the order of the trees" {
  expect written(sample, :list, each(Setup.all)) == "c\nd\ne\ng\n"
}

test "conversations are numbered across many batches" {
  trees = written(List.filled_by(200, n => "m{n}").join(","), :trees, :tiny_batches)
  expect trees == List.filled_by(200, n => "Conversation {n + 1}\nread m{n}\n").join("\n")
}

test "the summary counts placeholders apart from messages" {
  collection = Collection.of(case_of(sample), Tuning {})
  expect summary(rebuild.rebuild(collection, Tuning {}))
    == "7 messages in 2 conversations: 4 to read, 3 missing, 1 loop cut"
}
