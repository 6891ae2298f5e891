// A slow, plain version of the whole program, written from README.md. It works on names and lists,
// and calls none of the program's code.
import random
import ./helpers { Setup, output_of, random_blanks }

// An item that starts with "attachment" is one, and the others are paragraphs.
data Email { id: Text, references: List<Text>, items: List<Text> }

// `parents` has every message, in order, and then every placeholder.
data Model { emails: List<Email>, parents: Map<Text, Text?> }

fn Model.new(emails: [Email]) -> Model {
  var parents = Map<Text, Text?>()
  for email in emails { parents[email.id] = none }
  for email in emails {
    var child = email.id
    for at, reference in reverse email.references {
      if email.references[at + 1..].has(reference) { continue }
      if parents.get(child) is some(some(_)) { break }
      parents[child] = reference
      if emails.any(other => other.id == reference) { break }
      if not parents.has(reference) { parents[reference] = none }
      child = reference
    }
  }

  Model { emails: copy emails, parents }
}

fn Model.stated_parent(self, id: Str) -> Text? { @parents.get(id) else panic("{id} is unknown") }

fn Model.root(self, id: Str) -> Text {
  var path: List<Text> = [id]
  loop {
    top = path[path.size - 1]
    parent = @stated_parent(top) else return top
    if path.find(parent) is some(at) {
      return @parents.keys().first_where(node => path[at..].has(node)) else panic("it's a loop")
    }

    path.push(parent)
  }
}

// The replies to a node, with the largest moved to the end.
fn Model.replies(self, id: Str) -> List<Text> {
  var replies = @parents.keys().filter(node => @stated_parent(node) == id and @root(node) != node)
  sizes = replies.map(reply => @below(reply).size)
  if sizes.find_last_where(size => size == sizes.max()) is some(at) {
    largest = replies.remove(at)
    replies.push(largest)
  }

  replies
}

fn Model.is_below(self, node: Str, ancestor: Str) -> Bool {
  if @root(node) == node { return false }
  parent = @stated_parent(node) else panic("only a root has no parent")
  parent == ancestor or @is_below(parent, ancestor)
}

fn Model.below(self, id: Str) -> List<Text> { @parents.keys().filter(node => @is_below(node, id)) }

fn Model.drawing_order(self, id: Str) -> List<Text> {
  var order: List<Text> = [id]
  for reply in @replies(id) { order.append(@drawing_order(reply)) }
  order
}

fn Model.covers(self, reply: Str, id: Str) -> Bool {
  cover = @emails.first_where(email => email.id == reply) else return false
  covered = @emails.first_where(email => email.id == id) else return false
  covered.items.all(item => cover.items.has(item))
}

fn Model.is_listed(self, id: Str) -> Bool {
  @emails.any(email => email.id == id) and not @below(id).any(reply => @covers(reply, id))
}

fn Model.draw(self, id: Str, first_margin: Str, margin: Str) -> Text {
  var text = first_margin
    + if @is_listed(id) {
      "read {id}"
    } else if @drawing_order(id).first_where(node => @covers(node, id) and @is_listed(node))
        is some(cover) {
          "skip {id} (covered by {cover})"
        } else {
          "missing {id}"
        }

  if @root(id) == id and @stated_parent(id) is some(parent) {
    text += " (loop cut, replies to {parent})"
  }

  text += "\n"
  replies = @replies(id)
  for at, reply in replies {
    is_last = at == replies.size - 1
    text += if is_last {
      @draw(reply, margin, margin)
    } else {
      @draw(reply, margin + "├─ ", margin + "│  ")
    }
  }

  text
}

fn Model.output(self) -> Text {
  if @emails.is_empty() { return "" }
  var roots = List<Text>(), trees = "", list = ""
  for email in @emails { roots.push_unique(@root(email.id)) }
  for at, root in roots {
    trees += "Conversation {at + 1}\n{@draw(root, "", "")}\n"
    for id in @drawing_order(root) {
      if @is_listed(id) { list += "{id}\n" }
    }
  }

  "{trees}Reading list\n{list}"
}

// Few names and paragraphs, so that gaps, loops and partial quotes are all common.
fn random_emails(seed: u32) -> List<Email> {
  var rng = random.new(seed)
  count = rng.below(13)
  item_count = 1 + rng.below(5)
  List.filled_by(count, n => Email {
    id: "m{n}",
    references: List.filled_by(rng.below(4), _ => {
      if rng.chance(0.3) { "x{rng.below(4)}" } else { "m{rng.below(count)}" }
    }),
    items: List.filled_by(rng.below(5), _ => {
      "{if rng.chance(0.2) { "attachment" } else { "text" }} 01 p{rng.below(item_count)}"
    }),
  })
}

fn case_text(emails: [Email]) -> Text {
  var input = ""
  for email in emails {
    input += "message {email.id}\nreferences {email.references.join(" ")}\n"
    for at, item in email.items {
      input += if at == 0 { "{item}\n" } else { "{item.replace("text", ">".repeat(at))}\n" }
    }
  }

  input
}

fn program_output(emails: [Email], setup: Setup) -> Text {
  output_of(case_text(emails), :both, setup.tuning).0
}

test "the whole output is the model's, however the work is divided" (seed: u32) {
  emails = random_emails(seed)
  expected = Model(emails).output()
  for setup in Setup.all { expect program_output(emails, setup) == expected }
}

test "the blanks between a line's fields never change the output" (seed: u32, setup: Setup) {
  emails = random_emails(seed)
  var rng = random.new(seed), input = ""
  for line in case_text(emails).lines() {
    (word, rest) = line.cut(' ')
    is_paragraph = word == "text" or word.starts_with(">")
    fields: List<Str> = if is_paragraph { [word, rest else ""] } else { line.words().list() }
    for field in fields { input += "{field}{random_blanks(edit rng)}" }
    input += "\n"
  }

  expect output_of(input, :both, setup.tuning).0 == Model(emails).output()
}

// Puts copies of some references at earlier places in their lines.
fn add_repeats(edit emails: [Email], edit rng: random.Rng) {
  for edit email in emails {
    while not email.references.is_empty() and rng.chance(0.6) {
      at = rng.below(email.references.size)
      email.references.insert(rng.below(at + 1), email.references[at])
    }
  }
}

test "an extra copy of a reference, earlier in its line, never changes the output" (
  seed: u32,
  setup: Setup,
) {
  var emails = random_emails(seed), rng = random.new(seed)
  expected = output_of(case_text(emails), :both, setup.tuning)
  add_repeats(edit emails, edit rng)
  expect output_of(case_text(emails), :both, setup.tuning) == expected
}

// Each message replies to an earlier one, and names all of its ancestors.
test "a real conversation is never split, whatever is lost or repeated" (seed: u32, setup: Setup) {
  var rng = random.new(seed), emails = [Email { id: "m0", references: [], items: [] }].list()
  for n in 1..20 {
    parent = emails[rng.below(n)]
    emails.push(Email { id: "m{n}", references: parent.references + [parent.id], items: [] })
  }

  rng.shuffle(edit emails)
  emails.truncate(1 + rng.below(emails.size))
  add_repeats(edit emails, edit rng)
  (_, summary) = output_of(case_text(emails), :both, setup.tuning)
  expect summary.contains(" in 1 conversation: ") and summary.ends_with(" 0 loops cut")
}

// This reads only the output, so it doesn't share the model's idea of the rules.
test "no message is lost, and a reader of the list sees everything" (seed: u32, setup: Setup) {
  emails = random_emails(seed)
  output = program_output(emails, setup)
  (trees, list) = output.cut_text("Reading list\n")
  listed = emails.filter(email => (list else "").lines().has(email.id))
  for email in emails {
    expect trees.count("read {email.id}\n")
        + trees.count("read {email.id} ")
        + trees.count("skip {email.id} ")
      == 1
    expect listed.any(other => email.items.all(item => other.items.has(item)))
  }
}
