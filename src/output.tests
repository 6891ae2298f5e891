// Tests of the program's whole output on random cases. They compare it with the model's, check that
// some changes make no difference to it, and search it for harm.
import random
import ./generators {
  Kind, Message, case_text, random_case, random_copies, random_messages, real_conversation,
  repeat_references, shortened_messages,
}
import ./helpers { Setup, output_of, random_blanks }
import ./model { Model, Named, emails_of, most_first_list, named }
import ./report { Show }

data Printed { output: Text, summary: Text }

fn run(
  messages: [Message],
  show: Show,
  setup: Setup,
  with_copies: Bool = false,
  most_first: Bool = false,
) -> Printed {
  (output, summary) = output_of(case_text(messages), show, setup.tuning, with_copies, most_first)
  Printed { output, summary }
}

// Comparisons with the model.

test "the whole output is the model's, however the work is divided" (seed: u32) {
  messages = random_messages(seed)
  expected = Model(messages).output()
  for setup in Setup.all { expect run(messages, :both, setup).output == expected }
}

test "with copies, the whole output is the model's, however the work is divided" (seed: u32) {
  messages = random_copies(seed)
  model = Model(messages)
  expected = model.output()
  for setup in Setup.all {
    Printed { output, summary } = run(messages, :both, setup, with_copies: true)
    expect output == expected
    expect summary.starts_with("{messages.size} message")
    expect summary.contains(", {model.parents.size - model.emails.size} missing")
    expect summary.contains(" cut, {messages.size - model.emails.size} cop")
  }
}

test "the sorted list is the model's, however the work is divided" (seed: u32) {
  for kind in [Kind.no_copies, Kind.word_for_word] {
    messages = random_case(seed, kind)
    expected = most_first_list(messages)
    for setup in Setup.all {
      expect run(messages, :list, setup, kind.with_copies, most_first: true).output == expected
    }
  }
}

test "where long lines agree and then disagree, the output is the model's" (
  seed: u32,
  setup: Setup,
) {
  var rng = random.new(seed), messages = shortened_messages(edit rng)
  for edit message in messages {
    for edit reference in message.references {
      if rng.chance(0.1) { reference = "m{rng.below(16)}" }
    }
  }

  repeat_references(edit messages, edit rng)
  expect run(messages, :both, setup).output == Model(messages).output()
}

test "where lines end in their emails' identifiers, the output is the model's" (
  seed: u32,
  setup: Setup,
) {
  var messages = random_copies(seed), rng = random.stream(seed, 3)
  emails = emails_of(messages)
  for edit message in messages {
    ids = emails.map(email => email.copies.map(one => one.message.id))
    own = ids.first_where(names => names.has(message.id)) else panic("it's a copy of one")
    while rng.chance(0.5) { message.references.push(own[rng.below(own.size)]) }
  }

  repeat_references(edit messages, edit rng)
  expect run(messages, :both, setup, with_copies: true).output == Model(messages).output()
}

test "the blanks between a line's fields never change the output" (seed: u32, setup: Setup) {
  messages = random_messages(seed)
  var rng = random.new(seed), input = ""
  for line in case_text(messages).lines() {
    (word, rest) = line.cut(' ')
    is_paragraph = word == "text" or word.starts_with(">")
    fields: List<Str> = if is_paragraph { [word, rest else ""] } else { line.words().list() }
    for field in fields { input += "{field}{random_blanks(edit rng)}" }
    input += "\n"
  }

  expect output_of(input, :both, setup.tuning).0 == Model(messages).output()
}

// Changes to a case, and options, that mustn't make a difference.

test "repeating a reference earlier in its line never changes the output" (
  seed: u32,
  setup: Setup,
) {
  for kind in Kind.all {
    messages = random_case(seed, kind)
    var repeated = copy messages, rng = random.new(seed)
    repeat_references(edit repeated, edit rng)
    for show in [Show.both, Show.list] {
      for most_first in [false, true] {
        expect run(repeated, show, setup, kind.with_copies, most_first)
          == run(messages, show, setup, kind.with_copies, most_first)
      }
    }
  }
}

test "a mailer that ends each line with the message's own identifier changes nothing" (
  seed: u32,
  setup: Setup,
) {
  var messages = random_messages(seed)
  expected = run(messages, :both, setup).output
  for edit message in messages {
    if not message.references.is_empty() and not message.references.has(message.id) {
      message.references.push(message.id)
    }
  }

  expect run(messages, :both, setup).output == expected
}

// Returns where each listed message is in the case, since its name may have a line number.
fn listed_places(messages: [Message], setup: Setup, most_first: Bool) -> List<Int> {
  names = List.filled_by(messages.size, at => named(messages, at).name)
  list = run(messages, :list, setup, with_copies: true, most_first: most_first).output
  places = list.lines().map(name => names.find(name) else panic("only messages are listed"))
  expect list == places.map(at => "{names[at]}\n").join("")
  places
}

test "a word-for-word copy anywhere after its original never changes the list or its order" (
  seed: u32,
  setup: Setup,
) {
  for kind in [Kind.copies, Kind.word_for_word] {
    messages = random_case(seed, kind)
    for most_first in [false, true] {
      expected = listed_places(messages, setup, most_first)
      var rng = random.stream(seed, 3)
      for original, message in messages {
        later = original + 1 + rng.below(messages.size - original)
        for at in [later, messages.size] {
          expect listed_places(messages[..at] + [message] + messages[at..], setup, most_first)
            == expected.map(place => place + Int(place >= at))
        }
      }
    }
  }
}

test "a case with no copies gives the same output with the option as without it" (
  seed: u32,
  setup: Setup,
) {
  var messages = List<Message>()
  for message in random_copies(seed) {
    if emails_of(messages + [message]).size > messages.size { messages.push(message) }
  }

  Printed { output, summary } = run(messages, :both, setup)
  expect run(messages, :both, setup, with_copies: true)
    == Printed { output, summary: "{summary}, 0 copies" }
  expect run(messages, :both, setup, with_copies: true, most_first: true).output
    == run(messages, :both, setup, most_first: true).output
}

test "--most-first only reorders the reading list" (seed: u32, setup: Setup) {
  for kind in [Kind.no_copies, Kind.word_for_word] {
    messages = random_case(seed, kind)
    for show in Show.all {
      plain = run(messages, show, setup, kind.with_copies)
      sorted = run(messages, show, setup, kind.with_copies, most_first: true)
      expect sorted.output.lines().sorted() == plain.output.lines().sorted()
      expect sorted.summary == plain.summary
      if show is not :list {
        expect sorted.output.cut_text("Reading list\n").0
          == plain.output.cut_text("Reading list\n").0
      }
    }
  }
}

// Harm that must never happen. These don't use the model's rules, so they can't share its mistakes.

test "no message is lost, and a reader of the list sees everything" (seed: u32, setup: Setup) {
  messages = random_messages(seed)
  output = run(messages, :both, setup).output
  (trees, list) = output.cut_text("Reading list\n")
  listed = messages.filter(message => (list else "").lines().has(message.id))
  for message in messages {
    expect trees.count("read {message.id}\n")
        + trees.count("read {message.id} ")
        + trees.count("skip {message.id} ")
      == 1
    expect listed.any(other => message.items.all(item => other.items.has(item)))
  }
}

// Of the model, this uses only the names.
test "no copy is lost, and a reader of the list sees all its text" (seed: u32, setup: Setup) {
  messages = random_copies(seed)
  all = List.filled_by(messages.size, at => named(messages, at))
  trees = run(messages, :trees, setup, with_copies: true).output
  list = run(messages, :list, setup, with_copies: true).output
  rows = trees.lines().map(line => line.cut_text(" (").0)
  listed = all.filter(one => list.lines().has(one.name))
  for Named { name, message } in all {
    expect rows.count(row => row.ends_with("read {name}") or row.ends_with("skip {name}")) == 1
    expect listed.any(one => message.items.all(item => one.message.items.has(item)))
  }
}

test "messages with their own identifiers and different last references are never one email" (
  seed: u32,
  setup: Setup,
) {
  var messages = random_copies(seed), answered = Set<Text>()
  for n, edit message in messages { message.id = "m{n}" }
  for line in run(messages, :trees, setup, with_copies: true).output.lines() {
    if not line.ends_with(" (same email as above)") { answered = Set() }
    name = line.cut_text(" (").0.words().last() else continue
    message = messages.first_where(one => one.id == name) else continue
    if message.references.last() is some(question) { answered.add(question) }
    expect answered.size <= 1
  }
}

test "a real conversation is never split, whatever is lost or repeated" (seed: u32, setup: Setup) {
  var rng = random.new(seed), messages = real_conversation(count: 20, reach: 20, rng: edit rng)
  messages.truncate(1 + rng.below(messages.size))
  repeat_references(edit messages, edit rng)
  summary = run(messages, :both, setup).summary
  expect summary.contains(" in 1 conversation: ") and summary.ends_with(" 0 loops cut")
}

// Returns a message's identifier, and its references back to the nearest that's present.
fn ties_of(message: Message, messages: [Message]) -> List<Text> {
  present = message.references.find_last_where(id => messages.any(other => other.id == id))
  message.references[present else 0..] + [message.id]
}

// This joins up the lines with no regard to their order.
test "if no messages disagree, those that their references tie together share a conversation" (
  seed: u32,
  setup: Setup,
) {
  var rng = random.new(seed), messages = shortened_messages(edit rng), tied = List<Set<Text>>()
  for message in messages {
    var group = Set.of(ties_of(message, messages))
    while tied.find_where(other => other.has_any(group)) is some(at) {
      group.add_all(tied.remove(at))
    }

    tied.push(group)
  }

  ids = messages.map(message => message.id)
  expected = tied.map(group => ids.filter(id => group.has(id))).sorted()
  for _ in 0..4 {
    rng.shuffle(edit messages)
    trees = run(messages, :trees, setup).output.split_text("\n\n")
    expect trees.map(tree => ids.filter(id => tree.words().has(id))).sorted() == expected
  }
}
