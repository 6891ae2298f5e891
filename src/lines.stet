// Reads one line of a case file. Its first word says what the rest is, as README.md describes.
import hint
import masks
import ./wide

pub type Kind = blank | message | references | paragraph | attachment | unknown

// The value is the rest of the line after its first word, without blanks at either end.
pub data Line { kind: Kind, value_start: Size, value_end: Size, next: Size }

pub const blanks = ascii_set(" \t")

pub inline fn is_blank(byte: u8) -> Bool { byte == ' ' or byte == '\t' }
pub inline fn is_control(byte: u8) -> Bool { byte < ' ' or byte == 0x7f }

inline fn kind_of(word: [u8]) -> Kind {
  if word.is_empty() { return :blank }
  if word == "text" or word.all(byte => byte == '>') { return :paragraph }
  if word == "message" { return :message }
  if word == "references" { return :references }
  if word == "attachment" { :attachment } else { :unknown }
}

// Reads the line that starts at `at`.
pub fn read_line(text: [u8], at: Size) -> Line {
  hint.no_inline()
  whole = text[at..at + text[at..].find_or_end('\n')]
  end = at + whole.trim_end().size
  line = text[at..end].trim_start()
  word_end = line.find_in_or_end(blanks)
  Line {
    kind: kind_of(line[..word_end]),
    value_start: end - line[word_end..].trim_start().size,
    value_end: end,
    next: at + whole.size + 1,
  }
}

const text_word = "text".bytes.load_le32(0)
const message_word = "message ".bytes.load_le64(0)
const references_words = ("referenc".bytes.load_le64(0), "erences ".bytes.load_le64(0))
const attachment_words = ("attachme".bytes.load_le64(0), "achment ".bytes.load_le64(0))

// The functions from here on are quick for a usual line: one that isn't indented, and has one space
// after its first word and nothing but a CR at its end. `text` needs a margin after the line feed.

inline fn without_cr(text: [u8], line_end: Size) -> Int {
  line_end - Int(text[line_end - 1] == '\r')
}

inline fn is_usual(text: [u8], head: [u8], word_size: Int, value_end: Int) -> Bool {
  head[word_size] == ' ' and head[word_size + 1] > ' ' and text[value_end - 1] > ' '
}

// If the line from `at` to `line_end` is a usual paragraph, this passes its bounds to `found`.
pub inline fn if_usual_paragraph(
  text: [u8],
  at: Size,
  line_end: Size,
  found: fn(Int, Int),
) -> Bool {
  head = text[at..][..wide.margin]

  // Quotes and text come in any order, so no branch tells them apart.
  word_size = masks.first_set_bit(wide.mask32(head, 0, byte => byte != '>') | (1 << 32))
    + 4 * Int(head.load_le32(0) == text_word)
  if word_size == 0 { return false }

  value_end = without_cr(text, line_end)
  if not is_usual(text, head, word_size, value_end) { return false }
  found(at + word_size + 1, value_end)
  true
}

// Returns what `read_line` does, and is quick for the other usual lines.
pub inline fn read_usual_line(text: [u8], at: Size, line_end: Size) -> Line {
  next = line_end + 1
  if at == line_end {
    return Line { kind: :blank, value_start: at, value_end: at, next }
  }

  head = text[at..][..wide.margin]
  (kind, word_size) = if head.load_le64(0) == message_word {
    (Kind.message, "message".size)
  } else if (head.load_le64(0), head.load_le64(3)) == references_words {
    (Kind.references, "references".size)
  } else if (head.load_le64(0), head.load_le64(3)) == attachment_words {
    (Kind.attachment, "attachment".size)
  } else {
    return read_line(text, at)
  }

  value_end = without_cr(text, line_end)
  if not is_usual(text, head, word_size, value_end) { return read_line(text, at) }
  Line { kind, value_start: at + word_size + 1, value_end, next }
}

// Line feeds are found for this many bytes at a time, which then stay in the nearest cache.
pub const window_size = 4096

pub type LineEnds = [u16; window_size + 4]

// Notes where the line feeds are in the first `size` bytes, and returns their count. Finding them
// first lets the processor work on several lines at once.
pub inline fn find_line_ends(text: [u8], size: Int, edit ends: LineEnds) -> Int {
  require 0 <= size <= window_size

  var count = 0
  for at in 0..size by 64 {
    var found = wide.mask64(text, at, byte => byte == '\n')
    more = found.count_ones()

    // Writing a fixed number, whether or not there are so many, saves a branch that's hard to
    // predict.
    edit slots = ends[count..][..3]
    for k in 0..3 {
      slots[k] = u16(at + masks.first_set_bit(found))
      found = masks.clear_first_set_bit(found)
    }

    var extra = count + 3
    while found != 0 {
      ends[extra] = u16(at + masks.first_set_bit(found))
      found = masks.clear_first_set_bit(found)
      extra += 1
    }

    count += more
  }

  while count > 0 and ends[count - 1] >= size { count -= 1 }
  count
}
