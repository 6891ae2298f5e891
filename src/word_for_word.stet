// Finds the word-for-word copies. Adding one mustn't change the reading list (rule 11), so they
// can't have a say in its order.
import parallel
import ./collection { Collection, Node }
import ./copies { Copies }

// All that a message says. `record` has its identifier, paragraphs and attachments.
data Wording { record: [u8], sent: [u8], references: List<[u8]> }

// A repeated reference counts only at its last place (rule 10), so this goes back along the line.
fn different_references(line: [u8]) -> List<[u8]> { Set.of(line.words().list().reversed()).keys() }

// Returns those of an email's copies that have an earlier one's wording.
fn word_for_word_among(
  nodes: [Node],
  collection: Collection,
  sent: [[u8]],
  references: [[u8]],
) -> List<Node> {
  if nodes.size == 1 { return [] }

  var seen = Set<Wording>(), found = List<Node>()
  for node in nodes.sorted() {
    record = collection.record(node)
    wording = Wording {
      record: record.bytes[..record.size],
      sent: sent[node],
      references: different_references(references[node]),
    }

    if not seen.add(wording) { found.push(node) }
  }

  found
}

// Returns whether each message is a word-for-word copy. Call it before the parents are found, since
// that frees the references.
pub fn find_word_for_word(collection: Collection, copies: Copies) -> List<Bool> {
  (senders, texts) = collection.sent_lines()
  var sent = List<[u8]>.filled(collection.message_count, "")
  for k, message in senders { sent[message] = texts[k] }

  references = collection.reference_lines()
  by_email = parallel.filled_by(copies.email_count(), email => {
    word_for_word_among(copies.nodes_of(email), collection, sent, references)
  })

  var is_word_for_word = List.filled(collection.message_count, false)
  for found in by_email {
    for message in found { is_word_for_word[message] = true }
  }

  is_word_for_word
}
