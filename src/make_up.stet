// Makes up a case file, in shuffled order, for demonstrations and for timing.
import parallel
import random

// `office` has many short conversations, with forks, lost messages and a rare loop. `mixed` adds a
// few that run to tens of thousands. `chain` is one line of replies, and `ring` is a chain whose
// first message replies to its last.
pub type Shape = office | mixed | chain | ring

const messages_per_piece = 4096
const pieces_at_once = 64  // Only this many are held in memory at a time.
const most_references = 4
const most_quoted = 12
const messages_per_long_conversation = 500_000

const people: List<Text> = ["Ada", "Bo", "Carmen", "Dev", "Elif", "Femi", "Greta", "Hiro"]
const actions: List<Text> = ["review", "sign", "send over", "hold back", "correct", "approve"]
const documents: List<Text> = ["lease", "invoice", "audit", "warranty", "bid", "side letter"]
const short_replies: List<Text> = ["Thanks.", "Agreed.", "See below.", "Call me."]

// A message, which is known by its position in the plan.
data Draft {
  parent: Int? = none,
  quoted: u8 = 0,           // how many of its ancestors it quotes
  attachment: Int? = none,  // the message that first attached it
}

fn draft_reply(drafts: [Draft], parent: Int, edit rng: random.Rng) -> Draft {
  keeps_history = drafts[parent].quoted < most_quoted and rng.chance(0.9)
  Draft {
    parent,
    quoted: if keeps_history { drafts[parent].quoted + 1 } else { 0 },
    attachment: if rng.chance(0.4) { drafts[parent].attachment } else { none },
  }
}

// Returns the drafts, and the `count` of them that aren't lost, in the order to write them.
fn plan(count: Size, shape: Shape, edit rng: random.Rng) -> (List<Draft>, List<Int>) {
  is_office = shape is :office | :mixed
  var drafts = List<Draft>(), kept = List<Int>(), first = 0, long_until = 0
  while kept.size < count {
    number = drafts.size
    var draft = Draft {}
    if shape is :mixed and number % messages_per_long_conversation == 100 {
      long_until = number + 20_000 + rng.below(40_000)
    }

    if number == 0 or (is_office and number >= long_until and rng.chance(0.125)) {
      if number > 0 and rng.chance(0.002) { drafts[first].parent = number - 1 }
      first = number
    } else {
      forks = is_office and rng.chance(0.2)
      parent = if forks { first + rng.below(number - first) } else { number - 1 }
      draft = draft_reply(drafts, parent, edit rng)
    }

    if rng.chance(0.08) { draft.attachment = number }
    drafts.push(draft)
    if not (is_office and rng.chance(0.03)) { kept.push(number) }
  }

  if shape is :ring and count > 0 { drafts[0].parent = count - 1 }
  rng.shuffle(edit kept)
  (drafts, kept)
}

fn pick(words: [Text], edit rng: random.Rng) -> Str { words[rng.below(words.size)] }

// A message's words depend only on its number, so that a reply can quote them.
fn add_paragraphs(edit out: Text, number: Int, seed: Int, mark: Str) {
  var rng = random.stream(seed, number)
  if rng.chance(0.15) {
    out.add("{mark} {pick(short_replies, edit rng)}\n")
    return
  }

  for _ in 0..=rng.below(2) {
    out.add("{mark} {pick(people, edit rng)}, could you {pick(actions, edit rng)} ")
    out.add("the {pick(documents, edit rng)} for matter {rng.below(1_000_000)} this week?\n")
  }
}

fn add_references(edit out: Text, drafts: [Draft], number: Int, limit: Int) {
  parent = drafts[number].parent else return
  if limit > 1 { add_references(edit out, drafts, parent, limit - 1) }
  out.add(" m{parent}@example.com")
}

fn add_message(edit out: Text, drafts: [Draft], number: Int, seed: Int) {
  draft = drafts[number]
  out.add("message m{number}@example.com\n")
  if draft.parent is not none {
    out.add("references")
    add_references(edit out, drafts, number, most_references)
    out.push('\n')
  }

  add_paragraphs(edit out, number, seed, "text")
  var source = number
  for depth in 1..=Int(draft.quoted) {
    source = drafts[source].parent else panic("a draft quotes no more ancestors than it has")
    add_paragraphs(edit out, source, seed, ">".repeat(depth))
  }

  if draft.attachment is some(origin) { out.add("attachment {origin.hex(8)} draft.pdf\n") }
  out.push('\n')
}

// Makes `count` pieces of text on all cores, and passes them to `add` in order.
inline fn write_pieces<E>(count: Int, make: pure fn(Int) -> List<u8>, add: fn([u8]) fails E) {
  for first in 0..count by pieces_at_once {
    pieces = parallel.filled_by(min(pieces_at_once, count - first), k => make(first + k))
    for piece in pieces { add(piece) }
  }
}

pub fn write<E>(count: Size, shape: Shape, seed: Int, add: fn([u8]) fails E) {
  var rng = random.new(seed)
  (drafts, order) = plan(count, shape, edit rng)
  write_pieces(count.ceil_div(messages_per_piece), k => {
    var out = ""
    for number in order.chunk_up_to(k, messages_per_piece) {
      add_message(edit out, drafts, number, seed)
    }

    out.into_bytes()
  }, add)
}
