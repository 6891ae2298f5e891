import ./helpers { Setup, case_of }

fn copies_in(input: Str, setup: Setup) -> Copies {
  Copies(Collection.of(input, setup.tuning), setup.tuning)
}

fn emails_in(sketch: Str) -> List<Email> { copies_in(case_of(sketch), each(Setup.all)).emails }

test "messages with one identifier are copies, whatever else differs" {
  expect emails_in("a:P@ann, b:P, a<b:Qf@bo, b, a") == [0, 1, 0, 1, 0]
}

test "so are those with the same sent text and items, in any order and however often" {
  expect emails_in("a:PQf@ann, b<x:fQPQf@ ann, c@bo, d@bo") == [0, 0, 1, 1]
}

test "where their last references differ, only those with the same one are copies" {
  expect emails_in("a:P@ann, b<x:P@ann, c<x y:P@ann, d<y x:P@ann, e:P@ann") == [0, 1, 2, 1, 3]
}

test "different last references don't part namesakes, or copies of something else" {
  expect emails_in("a<x:P@ann, a<y:P@ann, b:Q@ann, c<z:Q@ann") == [0, 0, 1, 1]
}

test "other messages aren't copies" {
  other = each("b:PQ", "b:PQ@bo", "b:PQ@Ann", "b:P@ann", "b:PQR@ann", "b:PQf@ann", "b@ann")
  expect emails_in("a:PQ@ann, {other}") == [0, 1]
  expect emails_in("a:PQ, b:PQ, c, d") == [0, 1, 2, 3]
}

test "items that differ only in where they're divided or in their kind aren't the same" {
  (one, other) = each(("text a\ntext b", "text ab"), ("attachment 01 a", "text 01 a"))
  input = "message a\nsent ann\n{one}\nmessage b\nsent ann\n{other}\n"
  expect copies_in(input, each(Setup.all)).emails == [0, 1]
}

test "copies of copies are one email, even if only a later one joins them" {
  sketch = "a:P@ann, b:Q@bo, c:R@cy, d:R@cy, e, d:Q@bo, b:P@ann"
  copies = copies_in(case_of(sketch), each(Setup.all))
  expect copies.emails == [0, 0, 0, 0, 1, 0, 0] and copies.count() == 5
}

test "the copy with the fewest different items comes first, and of equals the later" {
  copies = copies_in(case_of("a:PQ, b, a:PPPP, a:Pfg, a:RS, a"), each(Setup.all))
  expect copies.nodes_of(0) == [5, 2, 4, 0, 3] and copies.nodes_of(1) == [1]
}

test "an email's copies stand in its column, and its replies are below them all" {
  copies = copies_in(case_of("a, b, c, b, a"), each(Setup.all))
  rows = copies.expand([
    Row { node: 0, size: 3, indent: 0, role: :loop_root },
    Row { node: 1, size: 1, indent: 1, role: :side_reply },
    Row { node: 2, size: 1, indent: 0, role: :main_reply },
  ])

  expect rows.map(row => (Int(row.node), Int(row.size), Int(row.indent), row.role)) == [
    (4, 5, 0, :loop_root),
    (0, 4, 0, :same_email),
    (3, 2, 1, :side_reply),
    (1, 1, 1, :same_email),
    (2, 1, 0, :main_reply),
  ]
}

test "only a later message with an identifier has its line in its name" {
  input = "\n\nmessage a\nsent x\nmessage b\nsent x\n\nmessage b\r\n{"\n".repeat(1000)}message a\n"
  copies = copies_in(input, each(Setup.all))
  expect List.filled_by(4, node => copies.name_ending(Node(node)))
    == ["", "", " at line 8", " at line 1009"]
}
