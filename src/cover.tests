import random
import ./helpers { Setup, case_of }
import ./rebuild { rebuild }

// One long conversation with few paragraphs, so that covers are often far below, or nowhere.
fn random_sketch(edit rng: random.Rng) -> Text {
  items = "PQRSTUVfg".char_list()
  List
    .filled_by(120, n => {
      parent = if n == 0 { "" } else { "m{n - 1 - rng.below(min(n, 4))}" }
      "m{n}<{parent}:{List.filled_by(rng.below(7), _ => "{items[rng.below(items.size)]}").join("")}"
    })
    .join(",")
}

fn plain_covers(rows: [Row], collection: Collection) -> List<u32> {
  items = rows.map(row => collection.record(row.node).body().items().list())
  var covers = List.filled_by(rows.size, at => u32(at))
  for at, row in reverse rows {
    for below in at + 1..at + row.size {
      if covers[below] == below and items[at].all(item => items[below].has(item)) {
        covers[at] = u32(below)
        break
      }
    }
  }

  covers
}

test "it agrees with a scan of the rows below, whenever it turns to the index" (
  seed: u32,
  setup: Setup,
) {
  var rng = random.new(seed)
  rebuilt = rebuild(Collection.of(case_of(random_sketch(edit rng)), Tuning {}), Tuning {})
  rows = rebuilt.forest.rows(0)
  expect judge(rows, rebuilt.collection, none, setup.tuning).covers
    == plain_covers(rows, rebuilt.collection)
}
