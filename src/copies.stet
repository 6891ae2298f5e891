// Finds the messages that are copies of one email. The trees are then made of emails, and each
// email's row is expanded into a row for each copy.
import graph { UnionFind }
import parallel
import ./collection { Collection, Node, no_node }
import ./id_table { first_mentions }
import ./layout { Row }
import ./tuning { Tuning }

// A message's paragraphs and attachments, once each, and in an order that depends only on them.
simd fn different_items(collection: Collection, message: Node) -> List<[u8]> {
  var items = collection.record(message).body().items().list()
  items.sort_by(item => (item.size, item))
  items.dedup()
  items
}

// `first` is the earliest message that has something in common with this one.
data Match { first: Node, message: Node }

// Returns the messages that have just the same items as an earlier one in their group.
fn matches_in(group: [Match], collection: Collection) -> List<Match> {
  var firsts = Map<List<u8>, Node>(), matches = List<Match>()
  for Match { message, .. } in group {
    first = firsts.get_or_insert(different_items(collection, message).join("\n"), message)
    if first != message { matches.push(Match { first, message }) }
  }

  matches
}

// Returns the messages that have the same sent text and items as an earlier one. Items are only
// looked at where a sent text is shared.
fn content_matches(collection: Collection, tuning: Tuning) -> List<Match> {
  (messages, texts) = collection.sent_lines()
  mentions = first_mentions(texts, tuning)
  var by_text = parallel.filled_by(messages.size, k => Match {
    first: messages[mentions[k]],
    message: messages[k],
  })

  parallel.sort_by_int(edit by_text, same => same.first)
  groups = by_text.chunks_by(same => same.first).filter(group => group.size > 1)
  parallel.map(groups, group => matches_in(group, collection)).flatten()
}

// Returns the first copy of each message's email. `namesakes` has the first message with each one's
// identifier.
fn first_copies(namesakes: [Node], matches: [Match]) -> List<Size> {
  var sets = UnionFind()
  for message, first in namesakes {
    if first != message { _ = sets.union(first, message) }
  }

  for Match { first, message } in matches { _ = sets.union(first, message) }
  sets.labels(namesakes.size)
}

// Emails are numbered in the order of their first copies, and then each placeholder counts as one.
pub type Email = u32

// Returns each message's email, and how many there are.
fn number_emails(firsts: [Size]) -> (List<Email>, Size) {
  var emails = List<Email>(), count: Size = 0
  for message, first in firsts {
    emails.push(if first == message { Email(count) } else { emails[first] })
    count += Int(first == message)
  }

  (emails, count)
}

data Ranked { email: Email, message: Node, item_count: Size }

// Sorts the messages by email, and each email's into the order of their rows.
fn rank(emails: [Email], email_count: Size, collection: Collection) -> List<Ranked> {
  var sizes = List.filled(email_count, u32(0))
  for email in emails { sizes[email] += 1 }

  var ranked = parallel.filled_by(emails.size, at => {
    (email, message) = (emails[at], Node(at))
    item_count = if sizes[email] > 1 { different_items(collection, message).size } else { 0 }
    Ranked { email, message, item_count }
  })

  parallel.sort_by(edit ranked, one => (one.email, one.item_count, -Int(one.message)))
  ranked
}

// Returns where each email's messages start, and where the last one's end.
fn bounds_of(ranked: [Ranked]) -> List<u32> {
  var bounds = List<u32>()
  for at, one in ranked {
    if one.email == bounds.size { bounds.push(u32(at)) }
  }

  bounds.push(u32(ranked.size))
  bounds
}

pub type Copies {
  pub readonly emails: List<Email>,  // for each node
  nodes: List<Node>,                 // those of each email in turn, in the order of their rows
  bounds: List<u32>,                 // where each email's start, and where the last one's end
  name_lines: List<Int>,             // for each node, its line if that's in its name, or else 0
}

pub fn Copies.new(collection: Collection, tuning: Tuning) -> Copies {
  require collection.message_count < no_node

  ids = parallel.filled_by(collection.message_count, message => collection.id(Node(message)))
  namesakes = first_mentions(ids, tuning)
  (emails, email_count) =
    number_emails(first_copies(namesakes, content_matches(collection, tuning)))
  ranked = rank(emails, email_count, collection)
  var name_lines = collection.message_lines()
  for message, first in namesakes {
    if first == message { name_lines[message] = 0 }
  }

  Copies { emails, nodes: ranked.map(one => one.message), bounds: bounds_of(ranked), name_lines }
}

// Makes each node that has been added since, up to `node_count`, an email of its own.
pub fn Copies.add_placeholders(edit self, node_count: Size) {
  for node in @emails.size..node_count {
    @emails.push(Email(@bounds.size - 1))
    @nodes.push(Node(node))
    @bounds.push(u32(node + 1))
    @name_lines.push(0)
  }
}

pub fn Copies.email_count(self) -> Int { @bounds.size - 1 }

// Returns how many messages are beyond their emails' first.
pub fn Copies.count(self) -> Int { @emails.size - @email_count() }

// Returns what follows a node's identifier in its name.
pub fn Copies.name_ending(self, node: Node) -> Text {
  if @name_lines[node] == 0 { "" } else { " at line {@name_lines[node]}" }
}

// Returns an email's copies, in the order of their rows.
pub fn Copies.nodes_of(self, email: Int) -> [Node] { @nodes[@bounds[email]..@bounds[email + 1]] }

// Returns the node that an email refers to, given that at most one of its copies has a parent.
pub fn Copies.reference_of(self, email: Int, parents: [Node]) -> Node {
  referrer = @nodes_of(email).first_where(node => parents[node] != no_node) else return no_node
  parents[referrer]
}

// Returns the email that each email replies to, or `no_node`.
pub fn Copies.email_parents(self, parents: [Node]) -> List<Email> {
  parallel.filled_by(@email_count(), email => {
    reference = @reference_of(email, parents)
    if reference == no_node { no_node } else { @emails[reference] }
  })
}

// Turns each email's row into a column of its copies. A copy's branch has the later copies and all
// the replies, which are just the rows that can cover it.
pub fn Copies.expand(self, email_rows: [Row]) -> List<Row> {
  var starts: List<Int> = [0]
  for at, row in email_rows { starts.push(starts[at] + @nodes_of(row.node).size) }

  var rows = List<Row>()
  rows.reserve(starts[email_rows.size])
  for at, row in email_rows {
    for k, node in @nodes_of(row.node) {
      size = u32(starts[at + row.size] - rows.size)
      rows.push(Row {
        node,
        size,
        indent: row.indent,
        role: if k == 0 { row.role } else { :same_email },
      })
    }
  }

  rows
}
