// Finds the word-for-word copies that end a case. Adding one mustn't change the reading list (rule
// 11), so they can't have a say in its order.
import parallel
import ./collection { Collection, Node }
import ./copies { Copies }

// All that a message says. `record` has its identifier, paragraphs and attachments.
data Wording { record: [u8], sent: [u8], references: List<[u8]> }

// A repeated reference counts only at its last place (rule 10), so this goes back along the line.
fn different_references(line: [u8]) -> List<[u8]> { Set.of(line.words().list().reversed()).keys() }

// Returns the last of an email's copies in the file that doesn't repeat an earlier one.
fn last_original(nodes: [Node], collection: Collection, sent: [[u8]], references: [[u8]]) -> Node {
  if nodes.size == 1 { return nodes[0] }

  var seen = Set<Wording>(), last = nodes[0]
  for node in nodes.sorted() {
    record = collection.record(node)
    wording = Wording {
      record: record.bytes[..record.size],
      sent: sent[node],
      references: different_references(references[node]),
    }

    if seen.add(wording) { last = node }
  }

  last
}

// Returns how many messages come before those copies. Call it before the parents are found, since
// that frees the references.
pub fn count_before_repeats(collection: Collection, copies: Copies) -> Size {
  (senders, texts) = collection.sent_lines()
  var sent = List<[u8]>.filled(collection.message_count, "")
  for k, message in senders { sent[message] = texts[k] }

  references = collection.reference_lines()
  lasts = parallel.filled_by(copies.email_count(), email => {
    last_original(copies.nodes_of(email), collection, sent, references)
  })

  if lasts.max() is some(last) { Int(last) + 1 } else { 0 }
}
