import ./collection { no_node }
import ./helpers { Setup }
import ./roots { find_roots }

fn rows_of(parents: [Node], tuning: Tuning) -> List<Row> {
  forest = Forest(parents, find_roots(parents, tuning), tuning)
  List.filled_by(forest.batch_count(), batch => forest.rows(batch)).flatten()
}

test "the largest reply goes last, and the others start side branches" {
  rows = rows_of([no_node, 0, 0, 1, 0, no_node], each(Setup.all).tuning)
  expect rows.map(row => (Int(row.node), Int(row.size), Int(row.indent), row.role)) == [
    (0, 5, 0, :root),
    (2, 1, 1, :side_reply),
    (4, 1, 1, :side_reply),
    (1, 2, 0, :main_reply),
    (3, 1, 0, :main_reply),
    (5, 1, 0, :root),
  ]
}

test "every node has one row, directly below its parent's" (choices: List<u16?>, setup: Setup) {
  parents = choices.map(choice => choice.map(n => Node(Int(n) % choices.size)) else no_node)
  roots = find_roots(parents, setup.tuning)
  forest = Forest(parents, roots, setup.tuning)

  var seen = List<Node>()
  for k in 0..forest.batch_count() {
    batch = forest.rows(k)
    for start, top in batch {
      if not top.is_root() { continue }
      expect (top.role is :loop_root) == (parents[top.node] != no_node)
      rows = batch[start..start + top.size]
      for at, row in rows {
        seen.push(row.node)
        expect roots[row.node] == rows[0].node
        if at == 0 { continue }

        var above = at - 1
        while above + rows[above].size <= at { above -= 1 }
        expect rows[above].node == parents[row.node]
      }
    }
  }

  expect seen.sorted() == List.filled_by(parents.size, node => Node(node))
}

test "a long chain with a side reply at every step is indented just once" {
  parents = List.filled_by(10_000, node => if node < 2 { no_node } else { Node(node / 2 * 2 - 2) })
  expect rows_of(parents, Tuning {}).map(row => row.indent).max() == 1
}
