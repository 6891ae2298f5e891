// A slow, plain version of the whole program, written from README.md. It works on names and lists,
// and calls none of the program's code. output.tests compares the two.
import ./generators { Message, case_text }

fn Message.covers(self, other: Message) -> Bool { other.items.all(item => @items.has(item)) }

fn are_alike(a: Message, b: Message) -> Bool {
  a.sent is not none and a.sent == b.sent and a.covers(b) and b.covers(a)
}

fn are_copies(messages: [Message], a: Message, b: Message) -> Bool {
  if a.id == b.id { return true }
  if not are_alike(a, b) { return false }
  answered = messages.filter(one => are_alike(one, a)).filter_map(one => one.references.last())
  Set.of(answered).size < 2
    or (not a.references.is_empty() and a.references.last() == b.references.last())
}

pub data Named { name: Text, message: Message }

pub fn named(messages: [Message], at: Int) -> Named {
  message = messages[at]
  if messages[..at].all(other => other.id != message.id) {
    return Named { name: message.id, message }
  }

  Named { name: "{message.id} at line {case_text(messages[..at]).count("\n") + 1}", message }
}

// An email is known by its first copy's identifier. `copies` is in the order of their rows.
pub data Email { id: Text, references: List<Text>, copies: List<Named> }

pub fn emails_of(messages: [Message]) -> List<Email> {
  var emails = List<Email>(), left = List.filled_by(messages.size, at => Int(at))
  while not left.is_empty() {
    var group: List<Int> = [left.remove(0)]
    while left.find_where(
      at => group.any(member => are_copies(messages, messages[at], messages[member]))
    ) is some(k) {
      group.push(left.remove(k))
    }

    referrer = group.filter(at => not messages[at].references.is_empty()).min() else group[0]
    rows = group.sorted_by(at => (Set.of(messages[at].items).size, -at))
    emails.push(Email {
      id: messages[group[0]].id,
      references: messages[referrer].references,
      copies: rows.map(at => named(messages, at)),
    })
  }

  emails
}

fn without_repeated_references(references: [Text]) -> List<Text> {
  var kept = List<Text>()
  for at, reference in references {
    if not references[at + 1..].has(reference) { kept.push(reference) }
  }

  kept
}

// Each reference is at its last place. The email's own are then dropped from the end, if the line
// names anything else.
fn Email.heeded_references(self) -> List<Text> {
  references = without_repeated_references(@references)
  last = references.find_last_where(id => @copies.all(one => one.message.id != id))
  copy references[..(last else references.size - 1) + 1]
}

// `parents` has every email, in order, and then every placeholder.
pub data Model { emails: List<Email>, parents: Map<Text, Text?> }

pub fn Model.new(messages: [Message]) -> Model {
  emails = emails_of(messages)
  var parents = Map<Text, Text?>()
  for email in emails { parents[email.id] = none }
  for email in emails {
    var child = email.id
    for reference in reverse email.heeded_references() {
      if parents.get(child) is some(some(given)) and given != reference { break }
      present = emails.first_where(other => other.copies.any(one => one.message.id == reference))
      parents[child] = present?.id else reference
      if present is not none { break }
      if not parents.has(reference) { parents[reference] = none }
      child = reference
    }
  }

  Model { emails, parents }
}

fn Model.stated_parent(self, id: Str) -> Text? { @parents.get(id) else panic("{id} is unknown") }

fn Model.root(self, id: Str) -> Text {
  var path: List<Text> = [id]
  loop {
    top = path[path.size - 1]
    parent = @stated_parent(top) else return top
    if path.find(parent) is some(at) {
      return @parents.keys().first_where(node => path[at..].has(node)) else panic("it's a loop")
    }

    path.push(parent)
  }
}

// The replies to a node, with the largest moved to the end.
fn Model.replies(self, id: Str) -> List<Text> {
  var replies = @parents.keys().filter(node => @stated_parent(node) == id and @root(node) != node)
  sizes = replies.map(reply => @below(reply).size)
  if sizes.find_last_where(size => size == sizes.max()) is some(at) {
    largest = replies.remove(at)
    replies.push(largest)
  }

  replies
}

fn Model.is_below(self, node: Str, ancestor: Str) -> Bool {
  if @root(node) == node { return false }
  parent = @stated_parent(node) else panic("only a root has no parent")
  parent == ancestor or @is_below(parent, ancestor)
}

fn Model.below(self, id: Str) -> List<Text> { @parents.keys().filter(node => @is_below(node, id)) }

fn Model.email(self, id: Str) -> Email? { @emails.first_where(email => email.id == id) }

// The messages in a node's branch, in the order that they're drawn.
fn Model.rows(self, id: Str) -> List<Named> {
  var rows = @email(id)?.copies else []
  for reply in @replies(id) { rows.append(@rows(reply)) }
  rows
}

// The later rows of a message's own email, and those of its replies, that have all its items.
fn Model.covers_of(self, row: Named) -> List<Named> {
  email = @emails.first_where(email => email.copies.has(row)) else panic("it's a copy of one")
  rows = @rows(email.id)
  at = rows.find(row) else panic("it's in its own branch")
  rows[at + 1..].filter(later => later.message.covers(row.message))
}

fn Model.is_listed(self, row: Named) -> Bool { @covers_of(row).is_empty() }

fn Model.own_lines(self, id: Str) -> List<Text> {
  email = @email(id) else return ["missing {id}"]
  email.copies.map(row => {
    cover = @covers_of(row).first_where(later => @is_listed(later)) else return "read {row.name}"
    "skip {row.name} (covered by {cover.name})"
  })
}

fn Model.draw(self, id: Str, first_margin: Str, margin: Str) -> Text {
  lines = @own_lines(id)
  var text = first_margin + lines[0]
  if @root(id) == id and @stated_parent(id) is some(parent) {
    text += " (loop cut, replies to {@email(id)?.heeded_references().last() else parent})"
  }

  text += "\n"
  for line in lines[1..] { text += "{margin}{line} (same email as above)\n" }

  replies = @replies(id)
  for at, reply in replies {
    is_last = at == replies.size - 1
    text += if is_last {
      @draw(reply, margin, margin)
    } else {
      @draw(reply, margin + "├─ ", margin + "│  ")
    }
  }

  text
}

pub fn Model.output(self) -> Text {
  if @emails.is_empty() { return "" }
  var roots = List<Text>(), trees = "", list = ""
  for email in @emails { roots.push_unique(@root(email.id)) }
  for at, root in roots {
    trees += "Conversation {at + 1}\n{@draw(root, "", "")}\n"
    for row in @rows(root) {
      if @is_listed(row) { list += "{row.name}\n" }
    }
  }

  "{trees}Reading list\n{list}"
}

fn is_word_for_word(messages: [Message], at: Int) -> Bool {
  plain =
    messages.map(one => Message { ..one, references: without_repeated_references(one.references) })
  plain[..at].has(plain[at])
}

// A message's count is the number of rows that the trees show as covered by it, apart from those of
// word-for-word copies.
pub fn most_first_list(messages: [Message]) -> Text {
  (trees, list) = Model(messages).output().cut_text("Reading list\n")
  counted = List
    .filled_by(messages.size, at => Int(at))
    .filter(at => not is_word_for_word(messages, at))
    .map(at => named(messages, at).name)
  names = (list else "").lines()
    .sorted_by(name => -counted.count(row => trees.contains("skip {row} (covered by {name})")))
  names.map(name => "{name}\n").join("")
}
