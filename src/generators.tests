// Small random cases, for the tests of the whole output.
import random

// An item that starts with "attachment" is one, and the others are paragraphs.
pub data Message { id: Text, references: List<Text>, items: List<Text>, sent: Text? = none }

pub fn case_text(messages: [Message]) -> Text {
  var input = ""
  for message in messages {
    input += "message {message.id}\nreferences {message.references.join(" ")}\n"
    if message.sent is some(text) { input += "sent {text}\n" }
    for at, item in message.items {
      input += if at == 0 { "{item}\n" } else { "{item.replace("text", ">".repeat(at))}\n" }
    }
  }

  input
}

// Few names and paragraphs, so that gaps, loops and partial quotes are all common.
pub fn random_messages(seed: u32) -> List<Message> {
  var rng = random.new(seed)
  count = rng.below(13)
  item_count = 1 + rng.below(5)
  List.filled_by(count, n => Message {
    id: "m{n}",
    references: List.filled_by(rng.below(4), _ => {
      if rng.chance(0.3) { "x{rng.below(4)}" } else { "m{rng.below(count)}" }
    }),
    items: List.filled_by(rng.below(5), _ => {
      "{if rng.chance(0.2) { "attachment" } else { "text" }} 01 p{rng.below(item_count)}"
    }),
  })
}

// Some messages take another's identifier, and some its sent text or its items.
pub fn random_copies(seed: u32) -> List<Message> {
  var messages = random_messages(seed), rng = random.stream(seed, 1)
  for at in 0..messages.size {
    other = messages[rng.below(messages.size)]
    if rng.chance(0.25) { messages[at].id = other.id }
    if rng.chance(0.3) {
      messages[at].items = other.items.reversed() + other.items.first_items(1)
    }

    if rng.chance(0.6) { messages[at].sent = "ann {rng.below(2)}" }
  }

  messages
}

// Some of the copies are word for word, and they may be anywhere.
fn random_word_for_word(seed: u32) -> List<Message> {
  var messages = random_copies(seed), rng = random.stream(seed, 2)
  while not messages.is_empty() and rng.chance(0.6) {
    at = if rng.chance(0.5) { messages.size } else { rng.below(messages.size) }
    messages.insert(at, messages[rng.below(messages.size)])
  }

  messages
}

// What a case may have in it, and whether it then has to be run with --copies.
pub table Kind  | with_copies: Bool {
  no_copies     | false
  copies        | true
  word_for_word | true
}

pub fn random_case(seed: u32, kind: Kind) -> List<Message> {
  match kind {
    :no_copies => random_messages(seed)
    :copies => random_copies(seed)
    :word_for_word => random_word_for_word(seed)
  }
}

// One conversation, shuffled. Each message replies to one of the `reach` before it, and names all
// of its ancestors.
pub fn real_conversation(count: Int, reach: Int, edit rng: random.Rng) -> List<Message> {
  var messages = [Message { id: "m0", references: [], items: [] }].list()
  for n in 1..count {
    parent = messages[n - 1 - rng.below(min(n, reach))]
    messages.push(Message { id: "m{n}", references: parent.references + [parent.id], items: [] })
  }

  rng.shuffle(edit messages)
  messages
}

// What's left of a conversation when most messages are lost, and each names only its nearest few
// ancestors.
pub fn shortened_messages(edit rng: random.Rng) -> List<Message> {
  var messages = real_conversation(count: 16, reach: 3, rng: edit rng)
  messages.truncate(3 + rng.below(5))
  for edit message in messages {
    message.references = copy message.references.last_items(1 + rng.below(6))
  }

  messages
}

// Names some references again, at earlier places in their lines.
pub fn repeat_references(edit messages: [Message], edit rng: random.Rng) {
  for edit message in messages {
    while not message.references.is_empty() and rng.chance(0.6) {
      at = rng.below(message.references.size)
      message.references.insert(rng.below(at + 1), message.references[at])
    }
  }
}
