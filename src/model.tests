// A slow, plain version of the whole program, written from README.md. It works on names and lists,
// and calls none of the program's code.
import random
import ./helpers { Setup, output_of, random_blanks }
import ./report { Show }

// An item that starts with "attachment" is one, and the others are paragraphs.
data Message { id: Text, references: List<Text>, items: List<Text>, sent: Text? = none }

fn Message.covers(self, other: Message) -> Bool { other.items.all(item => @items.has(item)) }

fn are_alike(a: Message, b: Message) -> Bool {
  a.sent is not none and a.sent == b.sent and a.covers(b) and b.covers(a)
}

fn are_copies(messages: [Message], a: Message, b: Message) -> Bool {
  if a.id == b.id { return true }
  if not are_alike(a, b) { return false }
  answered = messages.filter(one => are_alike(one, a)).filter_map(one => one.references.last())
  Set.of(answered).size < 2
    or (not a.references.is_empty() and a.references.last() == b.references.last())
}

data Named { name: Text, message: Message }

fn named(messages: [Message], at: Int) -> Named {
  message = messages[at]
  if messages[..at].all(other => other.id != message.id) {
    return Named { name: message.id, message }
  }

  Named { name: "{message.id} at line {case_text(messages[..at]).count("\n") + 1}", message }
}

// An email is known by its first copy's identifier. `copies` is in the order of their rows.
data Email { id: Text, references: List<Text>, copies: List<Named> }

fn emails_of(messages: [Message]) -> List<Email> {
  var emails = List<Email>(), left = List.filled_by(messages.size, at => Int(at))
  while not left.is_empty() {
    var group: List<Int> = [left.remove(0)]
    while left.find_where(
      at => group.any(member => are_copies(messages, messages[at], messages[member]))
    ) is some(k) {
      group.push(left.remove(k))
    }

    referrer = group.filter(at => not messages[at].references.is_empty()).min() else group[0]
    rows = group.sorted_by(at => (Set.of(messages[at].items).size, -at))
    emails.push(Email {
      id: messages[group[0]].id,
      references: messages[referrer].references,
      copies: rows.map(at => named(messages, at)),
    })
  }

  emails
}

fn without_repeated_references(references: [Text]) -> List<Text> {
  var kept = List<Text>()
  for at, reference in references {
    if not references[at + 1..].has(reference) { kept.push(reference) }
  }

  kept
}

// Each reference is at its last place. The email's own are then dropped from the end, if the line
// names anything else.
fn Email.heeded_references(self) -> List<Text> {
  references = without_repeated_references(@references)
  last = references.find_last_where(id => @copies.all(one => one.message.id != id))
  copy references[..(last else references.size - 1) + 1]
}

// `parents` has every email, in order, and then every placeholder.
data Model { emails: List<Email>, parents: Map<Text, Text?> }

fn Model.new(messages: [Message]) -> Model {
  emails = emails_of(messages)
  var parents = Map<Text, Text?>()
  for email in emails { parents[email.id] = none }
  for email in emails {
    var child = email.id
    for reference in reverse email.heeded_references() {
      if parents.get(child) is some(some(given)) and given != reference { break }
      present = emails.first_where(other => other.copies.any(one => one.message.id == reference))
      parents[child] = present?.id else reference
      if present is not none { break }
      if not parents.has(reference) { parents[reference] = none }
      child = reference
    }
  }

  Model { emails, parents }
}

fn Model.stated_parent(self, id: Str) -> Text? { @parents.get(id) else panic("{id} is unknown") }

fn Model.root(self, id: Str) -> Text {
  var path: List<Text> = [id]
  loop {
    top = path[path.size - 1]
    parent = @stated_parent(top) else return top
    if path.find(parent) is some(at) {
      return @parents.keys().first_where(node => path[at..].has(node)) else panic("it's a loop")
    }

    path.push(parent)
  }
}

// The replies to a node, with the largest moved to the end.
fn Model.replies(self, id: Str) -> List<Text> {
  var replies = @parents.keys().filter(node => @stated_parent(node) == id and @root(node) != node)
  sizes = replies.map(reply => @below(reply).size)
  if sizes.find_last_where(size => size == sizes.max()) is some(at) {
    largest = replies.remove(at)
    replies.push(largest)
  }

  replies
}

fn Model.is_below(self, node: Str, ancestor: Str) -> Bool {
  if @root(node) == node { return false }
  parent = @stated_parent(node) else panic("only a root has no parent")
  parent == ancestor or @is_below(parent, ancestor)
}

fn Model.below(self, id: Str) -> List<Text> { @parents.keys().filter(node => @is_below(node, id)) }

fn Model.email(self, id: Str) -> Email? { @emails.first_where(email => email.id == id) }

// The messages in a node's branch, in the order that they're drawn.
fn Model.rows(self, id: Str) -> List<Named> {
  var rows = @email(id)?.copies else []
  for reply in @replies(id) { rows.append(@rows(reply)) }
  rows
}

// The later rows of a message's own email, and those of its replies, that have all its items.
fn Model.covers_of(self, row: Named) -> List<Named> {
  email = @emails.first_where(email => email.copies.has(row)) else panic("it's a copy of one")
  rows = @rows(email.id)
  at = rows.find(row) else panic("it's in its own branch")
  rows[at + 1..].filter(later => later.message.covers(row.message))
}

fn Model.is_listed(self, row: Named) -> Bool { @covers_of(row).is_empty() }

fn Model.own_lines(self, id: Str) -> List<Text> {
  email = @email(id) else return ["missing {id}"]
  email.copies.map(row => {
    cover = @covers_of(row).first_where(later => @is_listed(later)) else return "read {row.name}"
    "skip {row.name} (covered by {cover.name})"
  })
}

fn Model.draw(self, id: Str, first_margin: Str, margin: Str) -> Text {
  lines = @own_lines(id)
  var text = first_margin + lines[0]
  if @root(id) == id and @stated_parent(id) is some(parent) {
    text += " (loop cut, replies to {@email(id)?.heeded_references().last() else parent})"
  }

  text += "\n"
  for line in lines[1..] { text += "{margin}{line} (same email as above)\n" }

  replies = @replies(id)
  for at, reply in replies {
    is_last = at == replies.size - 1
    text += if is_last {
      @draw(reply, margin, margin)
    } else {
      @draw(reply, margin + "├─ ", margin + "│  ")
    }
  }

  text
}

fn Model.output(self) -> Text {
  if @emails.is_empty() { return "" }
  var roots = List<Text>(), trees = "", list = ""
  for email in @emails { roots.push_unique(@root(email.id)) }
  for at, root in roots {
    trees += "Conversation {at + 1}\n{@draw(root, "", "")}\n"
    for row in @rows(root) {
      if @is_listed(row) { list += "{row.name}\n" }
    }
  }

  "{trees}Reading list\n{list}"
}

// Few names and paragraphs, so that gaps, loops and partial quotes are all common.
fn random_messages(seed: u32) -> List<Message> {
  var rng = random.new(seed)
  count = rng.below(13)
  item_count = 1 + rng.below(5)
  List.filled_by(count, n => Message {
    id: "m{n}",
    references: List.filled_by(rng.below(4), _ => {
      if rng.chance(0.3) { "x{rng.below(4)}" } else { "m{rng.below(count)}" }
    }),
    items: List.filled_by(rng.below(5), _ => {
      "{if rng.chance(0.2) { "attachment" } else { "text" }} 01 p{rng.below(item_count)}"
    }),
  })
}

fn case_text(messages: [Message]) -> Text {
  var input = ""
  for message in messages {
    input += "message {message.id}\nreferences {message.references.join(" ")}\n"
    if message.sent is some(text) { input += "sent {text}\n" }
    for at, item in message.items {
      input += if at == 0 { "{item}\n" } else { "{item.replace("text", ">".repeat(at))}\n" }
    }
  }

  input
}

fn program_output(messages: [Message], setup: Setup) -> Text {
  output_of(case_text(messages), :both, setup.tuning).0
}

test "the whole output is the model's, however the work is divided" (seed: u32) {
  messages = random_messages(seed)
  expected = Model(messages).output()
  for setup in Setup.all { expect program_output(messages, setup) == expected }
}

test "the blanks between a line's fields never change the output" (seed: u32, setup: Setup) {
  messages = random_messages(seed)
  var rng = random.new(seed), input = ""
  for line in case_text(messages).lines() {
    (word, rest) = line.cut(' ')
    is_paragraph = word == "text" or word.starts_with(">")
    fields: List<Str> = if is_paragraph { [word, rest else ""] } else { line.words().list() }
    for field in fields { input += "{field}{random_blanks(edit rng)}" }
    input += "\n"
  }

  expect output_of(input, :both, setup.tuning).0 == Model(messages).output()
}

// Puts copies of some references at earlier places in their lines.
fn repeat_references(edit messages: [Message], edit rng: random.Rng) {
  for edit message in messages {
    while not message.references.is_empty() and rng.chance(0.6) {
      at = rng.below(message.references.size)
      message.references.insert(rng.below(at + 1), message.references[at])
    }
  }
}

test "an extra copy of a reference, earlier in its line, never changes the output" (
  seed: u32,
  setup: Setup,
) {
  var messages = random_messages(seed), rng = random.new(seed)
  expected = output_of(case_text(messages), :both, setup.tuning)
  repeat_references(edit messages, edit rng)
  expect output_of(case_text(messages), :both, setup.tuning) == expected
}

test "a mailer that ends each line with the message's own identifier changes nothing" (
  seed: u32,
  setup: Setup,
) {
  var messages = random_messages(seed)
  expected = program_output(messages, setup)
  for edit message in messages {
    if not message.references.is_empty() and not message.references.has(message.id) {
      message.references.push(message.id)
    }
  }

  expect program_output(messages, setup) == expected
}

// Each message replies to an earlier one, and names all of its ancestors.
test "a real conversation is never split, whatever is lost or repeated" (seed: u32, setup: Setup) {
  var rng = random.new(seed), messages = [Message { id: "m0", references: [], items: [] }].list()
  for n in 1..20 {
    parent = messages[rng.below(n)]
    messages.push(Message { id: "m{n}", references: parent.references + [parent.id], items: [] })
  }

  rng.shuffle(edit messages)
  messages.truncate(1 + rng.below(messages.size))
  repeat_references(edit messages, edit rng)
  (_, summary) = output_of(case_text(messages), :both, setup.tuning)
  expect summary.contains(" in 1 conversation: ") and summary.ends_with(" 0 loops cut")
}

// Each message replies to an earlier one, and names only its nearest few ancestors. Most are lost.
fn shortened_messages(edit rng: random.Rng) -> List<Message> {
  var messages = [Message { id: "m0", references: [], items: [] }].list()
  for n in 1..16 {
    parent = messages[n - 1 - rng.below(min(n, 3))]
    messages.push(Message { id: "m{n}", references: parent.references + [parent.id], items: [] })
  }

  rng.shuffle(edit messages)
  messages.truncate(3 + rng.below(5))
  for edit message in messages {
    message.references = copy message.references.last_items(1 + rng.below(6))
  }

  messages
}

// Returns a message's identifier, and its references back to the nearest that's present.
fn ties_of(message: Message, messages: [Message]) -> List<Text> {
  present = message.references.find_last_where(id => messages.any(other => other.id == id))
  message.references[present else 0..] + [message.id]
}

// This joins up the lines with no regard to their order, so it doesn't share the model's rule.
test "if no messages disagree, those that their references tie together share a conversation" (
  seed: u32,
  setup: Setup,
) {
  var rng = random.new(seed), messages = shortened_messages(edit rng), tied = List<Set<Text>>()
  for message in messages {
    var group = Set.of(ties_of(message, messages))
    while tied.find_where(other => other.has_any(group)) is some(at) {
      group.add_all(tied.remove(at))
    }

    tied.push(group)
  }

  ids = messages.map(message => message.id)
  expected = tied.map(group => ids.filter(id => group.has(id))).sorted()
  for _ in 0..4 {
    rng.shuffle(edit messages)
    trees = output_of(case_text(messages), :trees, setup.tuning).0.split_text("\n\n")
    expect trees.map(tree => ids.filter(id => tree.words().has(id))).sorted() == expected
  }
}

test "where long lines agree and then disagree, the output is the model's" (
  seed: u32,
  setup: Setup,
) {
  var rng = random.new(seed), messages = shortened_messages(edit rng)
  for edit message in messages {
    for edit reference in message.references {
      if rng.chance(0.1) { reference = "m{rng.below(16)}" }
    }
  }

  repeat_references(edit messages, edit rng)
  expect program_output(messages, setup) == Model(messages).output()
}

// This reads only the output, so it doesn't share the model's idea of the rules.
test "no message is lost, and a reader of the list sees everything" (seed: u32, setup: Setup) {
  messages = random_messages(seed)
  output = program_output(messages, setup)
  (trees, list) = output.cut_text("Reading list\n")
  listed = messages.filter(message => (list else "").lines().has(message.id))
  for message in messages {
    expect trees.count("read {message.id}\n")
        + trees.count("read {message.id} ")
        + trees.count("skip {message.id} ")
      == 1
    expect listed.any(other => message.items.all(item => other.items.has(item)))
  }
}

// Some messages take another's identifier, and some its sent text or its items.
fn random_copies(seed: u32) -> List<Message> {
  var messages = random_messages(seed), rng = random.stream(seed, 1)
  for at in 0..messages.size {
    other = messages[rng.below(messages.size)]
    if rng.chance(0.25) { messages[at].id = other.id }
    if rng.chance(0.3) {
      messages[at].items = other.items.reversed() + other.items.first_items(1)
    }

    if rng.chance(0.6) { messages[at].sent = "ann {rng.below(2)}" }
  }

  messages
}

fn output_with_copies(messages: [Message], show: Show, setup: Setup) -> (Text, Text) {
  output_of(case_text(messages), show, setup.tuning, with_copies: true)
}

test "with copies, the whole output is the model's, however the work is divided" (seed: u32) {
  messages = random_copies(seed)
  model = Model(messages)
  expected = model.output()
  for setup in Setup.all {
    (output, summary) = output_with_copies(messages, :both, setup)
    expect output == expected
    expect summary.starts_with("{messages.size} message")
    expect summary.contains(", {model.parents.size - model.emails.size} missing")
    expect summary.contains(" cut, {messages.size - model.emails.size} cop")
  }
}

// This reads only the output, so it doesn't share the model's idea of a copy.
test "messages with their own identifiers and different last references are never one email" (
  seed: u32,
  setup: Setup,
) {
  var messages = random_copies(seed), answered = Set<Text>()
  for n, edit message in messages { message.id = "m{n}" }
  for line in output_with_copies(messages, :trees, setup).0.lines() {
    if not line.ends_with(" (same email as above)") { answered = Set() }
    name = line.cut_text(" (").0.words().last() else continue
    message = messages.first_where(one => one.id == name) else continue
    if message.references.last() is some(question) { answered.add(question) }
    expect answered.size <= 1
  }
}

test "where lines end in their emails' identifiers, the output is the model's" (
  seed: u32,
  setup: Setup,
) {
  var messages = random_copies(seed), rng = random.stream(seed, 3)
  emails = emails_of(messages)
  for edit message in messages {
    ids = emails.map(email => email.copies.map(one => one.message.id))
    own = ids.first_where(names => names.has(message.id)) else panic("it's a copy of one")
    while rng.chance(0.5) { message.references.push(own[rng.below(own.size)]) }
  }

  repeat_references(edit messages, edit rng)
  expect output_with_copies(messages, :both, setup).0 == Model(messages).output()
}

test "a word-for-word copy at the end of a case never changes the reading list" (
  seed: u32,
  setup: Setup,
) {
  messages = random_copies(seed)
  (expected, _) = output_with_copies(messages, :list, setup)
  for message in messages {
    expect output_with_copies(messages + [message], :list, setup).0 == expected
  }
}

test "a case with no copies gives the same output with the option as without it" (
  seed: u32,
  setup: Setup,
) {
  var messages = List<Message>()
  for message in random_copies(seed) {
    if emails_of(messages + [message]).size > messages.size { messages.push(message) }
  }

  (output, summary) = output_of(case_text(messages), :both, setup.tuning)
  expect output_with_copies(messages, :both, setup) == (output, "{summary}, 0 copies")
  expect sorted_output(messages, :both, setup, true).0
    == sorted_output(messages, :both, setup, false).0
}

test "with copies too, an extra copy of a reference never changes the output" (
  seed: u32,
  setup: Setup,
) {
  var messages = random_copies(seed), rng = random.new(seed)
  expected = output_with_copies(messages, :both, setup)
  repeat_references(edit messages, edit rng)
  expect output_with_copies(messages, :both, setup) == expected
}

// Of the model, this uses only the names.
test "no copy is lost, and a reader of the list sees all its text" (seed: u32, setup: Setup) {
  messages = random_copies(seed)
  all = List.filled_by(messages.size, at => named(messages, at))
  (trees, _) = output_with_copies(messages, :trees, setup)
  (list, _) = output_with_copies(messages, :list, setup)
  rows = trees.lines().map(line => line.cut_text(" (").0)
  listed = all.filter(one => list.lines().has(one.name))
  for Named { name, message } in all {
    expect rows.count(row => row.ends_with("read {name}") or row.ends_with("skip {name}")) == 1
    expect listed.any(one => one.message.covers(message))
  }
}

fn is_word_for_word(messages: [Message], at: Int) -> Bool {
  plain =
    messages.map(one => Message { ..one, references: without_repeated_references(one.references) })
  plain[..at].has(plain[at])
}

// A message's count is the number of rows that the trees show as covered by it, apart from those of
// word-for-word copies.
fn most_first(messages: [Message]) -> Text {
  (trees, list) = Model(messages).output().cut_text("Reading list\n")
  counted = List
    .filled_by(messages.size, at => Int(at))
    .filter(at => not is_word_for_word(messages, at))
    .map(at => named(messages, at).name)
  names = (list else "").lines()
    .sorted_by(name => -counted.count(row => trees.contains("skip {row} (covered by {name})")))
  names.map(name => "{name}\n").join("")
}

fn sorted_output(messages: [Message], show: Show, setup: Setup, with_copies: Bool) -> (Text, Text) {
  output_of(case_text(messages), show, setup.tuning, with_copies, most_first: true)
}

// Some of the copies are word for word, and they may be anywhere.
fn random_case(seed: u32, with_copies: Bool) -> List<Message> {
  if not with_copies { return random_messages(seed) }
  var messages = random_copies(seed), rng = random.stream(seed, 2)
  while not messages.is_empty() and rng.chance(0.6) {
    at = if rng.chance(0.5) { messages.size } else { rng.below(messages.size) }
    messages.insert(at, messages[rng.below(messages.size)])
  }

  messages
}

test "the sorted list is the model's, however the work is divided" (seed: u32, with_copies: Bool) {
  messages = random_case(seed, with_copies)
  expected = most_first(messages)
  for setup in Setup.all {
    expect sorted_output(messages, :list, setup, with_copies).0 == expected
  }
}

test "--most-first only reorders the reading list" (seed: u32, setup: Setup, with_copies: Bool) {
  messages = random_case(seed, with_copies)
  for show in Show.all {
    (plain, summary) = output_of(case_text(messages), show, setup.tuning, with_copies)
    (sorted, sorted_summary) = sorted_output(messages, show, setup, with_copies)
    expect sorted.lines().sorted() == plain.lines().sorted() and sorted_summary == summary
    if show is not :list {
      expect sorted.cut_text("Reading list\n").0 == plain.cut_text("Reading list\n").0
    }
  }
}

test "a word-for-word copy at the end of a case never changes the sorted list" (
  seed: u32,
  setup: Setup,
) {
  messages = random_case(seed, true)
  (expected, _) = sorted_output(messages, :list, setup, true)
  for message in messages {
    expect sorted_output(messages + [message], :list, setup, true).0 == expected
  }
}

// Returns where each listed message is in the case, since its name may have a line number.
fn listed_places(messages: [Message], setup: Setup, most_first: Bool) -> List<Int> {
  names = List.filled_by(messages.size, at => named(messages, at).name)
  (list, _) = output_of(case_text(messages), :list, setup.tuning, true, most_first)
  list.lines().map(name => names.find(name) else panic("only messages are listed"))
}

test "a word-for-word copy anywhere after its original never changes the list or its order" (
  seed: u32,
  setup: Setup,
  most_first: Bool,
) {
  messages = random_case(seed, true)
  expected = listed_places(messages, setup, most_first)
  var rng = random.stream(seed, 3)
  for original, message in messages {
    at = original + 1 + rng.below(messages.size - original)
    expect listed_places(messages[..at] + [message] + messages[at..], setup, most_first)
      == expected.map(place => place + Int(place >= at))
  }
}

test "an extra copy of a reference never changes the sorted list" (seed: u32, setup: Setup) {
  var messages = random_case(seed, true), rng = random.new(seed)
  expected = sorted_output(messages, :list, setup, true)
  repeat_references(edit messages, edit rng)
  expect sorted_output(messages, :list, setup, true) == expected
}
