// Finds the messages that are copies of one email.
import graph { UnionFind }
import parallel
import ./collection { Collection, Node, no_node }
import ./id_table { first_mentions }
import ./tuning { Tuning }

// A message's paragraphs and attachments, once each, and in an order that depends only on them.
simd fn different_items(collection: Collection, message: Node) -> List<[u8]> {
  var items = collection.record(message).body().items().list()
  items.sort_by(item => (item.size, item))
  items.dedup()
  items
}

// `first` is the earliest message that has something in common with this one.
data Match { first: Node, message: Node }

// Returns the messages that have just the same items as an earlier one in their group.
fn matches_in(group: [Match], collection: Collection) -> List<Match> {
  var firsts = Map<List<u8>, Node>(), matches = List<Match>()
  for Match { message, .. } in group {
    first = firsts.get_or_insert(different_items(collection, message).join("\n"), message)
    if first != message { matches.push(Match { first, message }) }
  }

  matches
}

// Returns the messages that have the same sent text and items as an earlier one. Items are only
// looked at where a sent text is shared.
fn content_matches(collection: Collection, tuning: Tuning) -> List<Match> {
  (messages, texts) = collection.sent_lines()
  mentions = first_mentions(texts, tuning)
  var by_text = parallel.filled_by(messages.size, k => Match {
    first: messages[mentions[k]],
    message: messages[k],
  })

  parallel.sort_by_int(edit by_text, same => same.first)
  groups = by_text.chunks_by(same => same.first).filter(group => group.size > 1)
  parallel.map(groups, group => matches_in(group, collection)).flatten()
}

// Returns the first copy of each message's email. `namesakes` has the first message with each one's
// identifier.
fn first_copies(namesakes: [Node], matches: [Match]) -> List<Size> {
  var sets = UnionFind()
  for message, first in namesakes {
    if first != message { _ = sets.union(first, message) }
  }

  for Match { first, message } in matches { _ = sets.union(first, message) }
  sets.labels(namesakes.size)
}

// Emails are numbered in the order of their first copies.
pub type Email = u32

// Returns each message's email, and how many there are.
fn number_emails(firsts: [Size]) -> (List<Email>, Size) {
  var emails = List<Email>(), count: Size = 0
  for message, first in firsts {
    emails.push(if first == message { Email(count) } else { emails[first] })
    count += Int(first == message)
  }

  (emails, count)
}

pub type Copies {
  pub readonly emails: List<Email>,  // for each message
  pub readonly count: Size,          // the messages beyond each email's first
}

pub fn Copies.new(collection: Collection, tuning: Tuning) -> Copies {
  require collection.message_count < no_node

  ids = parallel.filled_by(collection.message_count, message => collection.id(Node(message)))
  namesakes = first_mentions(ids, tuning)
  (emails, email_count) =
    number_emails(first_copies(namesakes, content_matches(collection, tuning)))
  Copies { count: emails.size - email_count, emails }
}
