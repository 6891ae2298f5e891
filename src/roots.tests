import ./helpers { Setup }

// Climbs one step at a time, until there's no parent or a node comes up again.
fn climbed_root(parents: [Node], start: Node) -> Node {
  var path: List<Node> = [start]
  loop {
    top = path[path.size - 1]
    if parents[top] == no_node { return top }
    if path.find(parents[top]) is some(at) { return path[at..].min() else panic("it has path[at]") }
    path.push(parents[top])
  }
}

fn agrees_with_climbing(parents: [Node], tuning: Tuning) -> Bool {
  find_roots(parents, tuning)
    == List.filled_by(parents.size, node => climbed_root(parents, Node(node)))
}

test "it agrees with climbing for every choice of parents among up to five nodes" {
  count = each(0..=5)
  for choice in 0..(count + 1).pow(count) {
    parents = List.filled_by(count, node => {
      digit = choice / (count + 1).pow(node) % (count + 1)
      if digit == count { no_node } else { Node(digit) }
    })

    expect agrees_with_climbing(parents, Tuning { batch_size: 2 })
  }
}

test "it agrees with climbing on generated parents" (choices: List<u16?>, setup: Setup) {
  parents = choices.map(choice => choice.map(n => Node(Int(n) % choices.size)) else no_node)
  expect agrees_with_climbing(parents, setup.tuning)
}

test "a loop's root is its lowest node, even if a lower one leads into it" {
  count = each(1023, 1024, 1025)
  loop_start = each(0, 1, 511, 512, 513, 1022)
  parents =
    List.filled_by(count, node => Node(if node + 1 < count { node + 1 } else { loop_start }))
  expect find_roots(parents, Tuning { batch_size: 100 }) == List.filled(count, Node(loop_start))
}

test "the end of a long chain finds its root" {
  count = each(4096, 4097, 4098)
  parents = List.filled_by(count, node => if node + 1 < count { Node(node + 1) } else { no_node })
  expect find_roots(parents, Tuning { batch_size: 100 }) == List.filled(count, Node(count - 1))
}
