// Finds the messages that are copies of one email. The trees are then made of emails, and each
// email's row is expanded into a row for each copy.
import graph { UnionFind }
import parallel
import ./climbing { are_nodes }
import ./collection { Collection, Node, no_node }
import ./id_table { first_mentions }
import ./layout { Row, are_nested, is_in_place, is_reply_to }
import ./tuning { Tuning }

part proofs/copies

// A message's paragraphs and attachments, once each, and in an order that depends only on them.
simd fn different_items(collection: Collection, message: Node) -> List<[u8]> {
  var items = collection.record(message).body().items().list()
  items.sort_by(item => (item.size, item))
  items.dedup()
  items
}

// `first` is the earliest message that has something in common with this one.
data Match { first: Node, message: Node }

// Returns the copies among messages that have the same sent text and items. Someone can give one
// answer to two questions in a minute, so if their last references differ, those have to match too.
fn matches_in(alike: [Node], references: [[u8]]) -> List<Match> {
  if alike.size == 1 { return [] }

  var firsts = Map<[u8], Node>(), by_reference = List<Match>()
  for message in alike {
    last = references[message].words().last() else continue
    by_reference.push(Match { first: firsts.get_or_insert(last, message), message })
  }

  if firsts.size > 1 { return by_reference }
  alike.map(message => Match { first: alike[0], message })
}

// Returns the messages that are copies by their sent text and items. Items are only looked at where
// a sent text is shared.
fn content_matches(collection: Collection, tuning: Tuning) -> List<Match> {
  (messages, texts) = collection.sent_lines()
  mentions = first_mentions(texts, tuning)
  var by_text = parallel.filled_by(messages.size, k => Match {
    first: messages[mentions[k]],
    message: messages[k],
  })

  parallel.sort_by_int(edit by_text, same => same.first)
  groups = by_text.chunks_by(same => same.first).filter(group => group.size > 1)
  references = collection.reference_lines()
  matches = parallel.map(groups, group => {
    group
      .map(same => same.message)
      .group_by(message => different_items(collection, message).join("\n"))
      .values()
      .flat_map(alike => matches_in(alike, references))
  })

  matches.flatten()
}

// Returns the first copy of each message's email. `namesakes` has the first message with each one's
// identifier.
fn first_copies(namesakes: [Node], matches: [Match]) -> List<Size> {
  proved require every first in namesakes { first < namesakes.size }
  claim result.size == namesakes.size
  claim every message, first in namesakes { result[message] == result[first] }

  var sets = UnionFind()
  for message, first in namesakes {
    invariant every done in 0..message {
      sets.smallest_in_set(done) == sets.smallest_in_set(namesakes[done])
    }

    if first != message { _ = sets.union(first, message) }
  }

  for Match { first, message } in matches { _ = sets.union(first, message) }

  sets.labels(namesakes.size)
}

// Emails are numbered in the order of their first copies, and then each placeholder counts as one.
pub type Email = u32

// Returns each message's email, and how many there are.
fn number_emails(firsts: [Size]) -> (List<Email>, Size) {
  claim result.0.size == firsts.size and are_numbered(result.0, result.1)
  claim every message, first in firsts { result.0.get(first) == result.0[message] }

  var emails = List<Email>(), count: Size = 0
  for message, first in firsts {
    emails.push(if first == message { Email(count) } else { emails[first] })
    count += Int(first == message)
  }

  (emails, count)
}

data Ranked { email: Email, message: Node, item_count: Size }

// Sorts the messages by email, and each email's into the order of their rows.
fn rank(emails: [Email], email_count: Size, collection: Collection) -> List<Ranked> {
  proved require are_numbered(emails, email_count)
  claim is_ranking(result, emails)

  var sizes = List.filled(email_count, u32(0))
  for email in emails { sizes[email] += 1 }

  var ranked = parallel.filled_by(emails.size, at => {
    (email, message) = (emails[at], Node(at))
    item_count = if sizes[email] > 1 { different_items(collection, message).size } else { 0 }
    Ranked { email, message, item_count }
  })

  parallel.sort_by(edit ranked, one => (one.email, one.item_count, -Int(one.message)))
  prove every one in ranked { emails.get(one.message) == one.email }
  proof pigeonhole_in_range(ranked, one => Int(one.message), 0, emails.size)

  // Every email is here, and they're in order, so none is stepped over.
  prove every number in 0..email_count {
    any one in ranked { one.email == number }
  }

  prove every later, one in ranked {
    every at in 0..later { ranked[at].email <= one.email }
  }

  prove every at, one in ranked {
    one.email <= if at == 0 { 0 } else { ranked[at - 1].email + 1 }
  }

  ranked
}

// Returns where each email's messages start, and where the last one's end.
fn bounds_of(ranked: [Ranked], emails: ProofOnly<List<Email>>) -> List<u32> {
  proved require is_ranking(ranked, emails)
  claim 0 < result.size <= ranked.size + 1 and result[result.size - 1] == ranked.size
  claim are_grouped(ranked.map(one => one.message), result, emails)

  var bounds = List<u32>()
  for at, one in ranked {
    invariant bounds.size <= at
      and bounds.size == if at == 0 { 0 } else { ranked[at - 1].email + 1 }
    invariant every done in 0..at { ranked[done].email < bounds.size }
    invariant every email, start in bounds {
      start < at
        and ranked[start].email == email
        and every done in 0..at { (done < start) == (ranked[done].email < email) }
    }

    if one.email == bounds.size { bounds.push(u32(at)) }
  }

  bounds.push(u32(ranked.size))
  prove every email in 0..bounds.size - 1 {
    bounds[email] < bounds[email + 1] <= ranked.size and every at, one in ranked {
      (bounds[email] <= at < bounds[email + 1]) == (one.email == email)
    }
  }

  bounds
}

pub type Copies {
  pub readonly emails: List<Email>,  // for each node
  nodes: List<Node>,                 // those of each email in turn, in the order of their rows
  bounds: List<u32>,                 // where each email's start, and where the last one's end
  name_lines: List<Int>,             // for each node, its line if that's in its name, or else 0
}
  claim @nodes.size == @emails.size
  claim 0 < @bounds.size <= @nodes.size + 1 and @bounds[@bounds.size - 1] == @nodes.size
  claim are_grouped(@nodes, @bounds, @emails)

pub spec fn Copies.copies_of(self, email: Int) -> [Node] { group_in(@nodes, @bounds, email) }

pub fn Copies.new(collection: Collection, tuning: Tuning) -> Copies {
  require collection.message_count < no_node
  claim result.emails.size == collection.message_count

  // So it doesn't matter which message with an identifier a reference leads to.
  claim every message, email in result.emails {
    every other in 0..message {
      if collection.id_of(other) == collection.id_of(message) { result.emails[other] == email }
    }
  }

  ids = parallel.filled_by(collection.message_count, message => collection.id(Node(message)))
  namesakes = first_mentions(ids, tuning)
  (emails, email_count) =
    number_emails(first_copies(namesakes, content_matches(collection, tuning)))
  ranked = rank(emails, email_count, collection)
  var name_lines = collection.message_lines()
  for message, first in namesakes {
    if first == message { name_lines[message] = 0 }
  }

  Copies {
    emails,
    nodes: ranked.map(one => one.message),
    bounds: bounds_of(ranked, proof_only(emails)),
    name_lines,
  }
}

// Makes each node that has been added since, up to `node_count`, an email of its own.
pub fn Copies.add_placeholders(edit self, node_count: Size) {
  require node_count >= @emails.size
  claim @emails.size == node_count and (old @emails).is_prefix_of(@emails)

  for node in @emails.size..node_count {
    invariant @emails.size == node

    @emails.push(Email(@bounds.size - 1))
    @nodes.push(Node(node))
    @bounds.push(u32(node + 1))
    @name_lines.push(0)
  }
}

pub fn Copies.email_count(self) -> Int { @bounds.size - 1 }

// Returns how many messages are beyond their emails' first.
pub fn Copies.count(self) -> Int { @emails.size - @email_count() }

// Without `copies`, each node is an email of its own.
pub spec fn email_of(copies: Copies?, node: Int) -> Int {
  if copies is some(known) { Int(known.emails.get(node) else no_node) } else { node }
}

// A node's identifier, and then its line if it's named by that.
pub spec fn name_of(collection: Collection, copies: Copies?, node: Int) -> List<u8> {
  collection.id_of(node) + if copies is some(known) { known.ending_of(node) } else { [] }
}

pub spec fn Copies.ending_of(self, node: Int) -> List<u8> {
  line = @name_lines.get(node) else 0
  if line == 0 { [] } else { " at line ".bytes + signed_decimal(line) }
}

// Returns what follows a node's identifier in its name.
pub fn Copies.name_ending(self, node: Node) -> Text {
  claim result.bytes == @ending_of(node)

  if @name_lines[node] == 0 { "" } else { " at line {@name_lines[node]}" }
}

// Returns an email's copies, in the order of their rows.
pub fn Copies.nodes_of(self, email: Int) -> [Node] {
  claim result == @copies_of(email) and result.size > 0

  @nodes[@bounds[email]..@bounds[email + 1]]
}

// Returns the node that an email refers to, given that at most one of its copies has a parent.
pub fn Copies.reference_of(self, email: Int, parents: [Node]) -> Node {
  referrer = @nodes_of(email).first_where(node => parents[node] != no_node) else return no_node
  parents[referrer]
}

// Whether each email is under that of one of its copies' parents, if any of them has one.
pub spec fn Copies.are_email_parents(self, email_parents: [Email], parents: [Node]) -> Bool {
  parents.size == @emails.size
    and email_parents.size == @bounds.size - 1
    and every email, parent in email_parents {
      if parent == no_node {
        every node in @copies_of(email) { parents.get(node) == no_node }
      } else {
        any node in @copies_of(email) {
          parents.get(node) is some(own) and @emails.get(own) == parent
        }
      }
    }
}

// Returns the email that each email replies to, or `no_node`.
pub fn Copies.email_parents(self, parents: [Node]) -> List<Email> {
  proved require parents.size == @emails.size < no_node
  claim @are_email_parents(result, parents) and are_nodes(result)

  parallel.filled_by(@email_count(), email => {
    reference = @reference_of(email, parents)
    if reference == no_node { no_node } else { @emails[reference] }
  })
}

// Whether a row is where its copy belongs, given its email's parent and whether that email is a
// root. A first copy is under the last of the parent's, and each other is right after the one
// before.
pub spec fn Copies.is_in_place(self, rows: [Row], at: Int, parent: Email, is_root: Bool) -> Bool {
  row = rows.get(at) else return false
  email = @emails.get(row.node) else return false
  own = @copies_of(email)
  if row.role is :same_email {
    return is_reply_to(rows, at, at - 1)
      and any k in 1..own.size { own[k - 1] == rows[at - 1].node and own[k] == row.node }
  }

  own.first() == row.node
    and if is_root {
      is_in_place(rows, at, parent, true)
    } else {
      not row.is_root() and any above in 0..at {
        @copies_of(parent).last() == rows[above].node and is_reply_to(rows, at, above)
      }
    }
}

// Turns each email's row into a column of its copies. A copy's branch has the later copies and all
// the replies, which are just the rows that can cover it.
pub fn Copies.expand(self, email_rows: [Row]) -> List<Row> {
  proved require are_nested(email_rows) and email_rows.all_distinct(row => row.node)
  claim are_nested(result) and result.all_distinct(row => row.node)
  claim every node, email in @emails {
    if any row in email_rows { row.node == email } {
      any row in result { row.node == node }
    }
  }

  claim every at, row in result {
    any source, own in email_rows {
      @emails.get(row.node) == own.node and @keeps_place(result, at, email_rows, source)
    }
  }

  var starts: List<Int> = [0]
  for at, row in email_rows {
    invariant @are_starts(starts, email_rows[..at])

    starts.push(starts[at] + @nodes_of(row.node).size)
  }

  var rows = List<Row>()
  rows.reserve(starts[email_rows.size])
  spec var sources: List<Int> = []
  for at, row in email_rows {
    invariant rows.size == starts[at] and @are_made_from(rows, email_rows, starts, sources)

    for k, node in @nodes_of(row.node) {
      invariant rows.size == starts[at] + k and @are_made_from(rows, email_rows, starts, sources)

      spec sources = sources + [at]
      size = u32(starts[at + row.size] - rows.size)
      rows.push(Row {
        node,
        size,
        indent: row.indent,
        role: if k == 0 { row.role } else { :same_email },
      })
    }
  }

  proof each_copy_has_one_row(self, rows, email_rows, starts, sources)
  prove every at, row in rows {
    @emails.get(row.node) == email_rows[sources[at]].node
      and @keeps_place(rows, at, email_rows, sources[at])
  } by {
    copy_is_in_place(self, rows, email_rows, starts, sources, at)
  }

  rows
}
