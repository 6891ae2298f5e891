// Reads one line of a case file. Its first word says what the rest is, as README.md describes.
import masks
import ./wide

pub type Kind = blank | message | references | paragraph | attachment | unknown

// The value is the rest of the line after its first word, without blanks at either end.
pub data Line { kind: Kind, value_start: Size, value_end: Size, next: Size }

const blanks = ascii_set(" \t")

pub inline fn is_blank(byte: u8) -> Bool { byte == ' ' or byte == '\t' }
pub inline fn is_control(byte: u8) -> Bool { byte < ' ' or byte == 0x7f }

inline fn kind_of(word: [u8]) -> Kind {
  if word.is_empty() { return :blank }
  if word == "text" or word.all(byte => byte == '>') { return :paragraph }
  if word == "message" { return :message }
  if word == "references" { return :references }
  if word == "attachment" { :attachment } else { :unknown }
}

// Reads the line that starts at `at`.
pub fn read_line(text: [u8], at: Size) -> Line {
  whole = text[at..at + text[at..].find_or_end('\n')]
  end = at + whole.trim_end().size
  line = text[at..end].trim_start()
  word_end = line.find_in_or_end(blanks)
  Line {
    kind: kind_of(line[..word_end]),
    value_start: end - line[word_end..].trim_start().size,
    value_end: end,
    next: at + whole.size + 1,
  }
}

const text_word = "text".bytes.load_le32(0)
const message_word = "message ".bytes.load_le64(0)
const references_words = ("referenc".bytes.load_le64(0), "erences ".bytes.load_le64(0))
const attachment_words = ("attachme".bytes.load_le64(0), "achment ".bytes.load_le64(0))

// The rest of this module works in a window on the input, which starts with a line. Its fixed size
// lets the compiler drop nearly every guard, and it stays in the nearest cache.
pub const window_size = 4096
pub const window_room = window_size + 2 * wide.margin

pub type Offset = Int where 0 <= it <= window_size + 1
pub type LineEnd = u16 where it <= window_size
pub type LineEnds = [LineEnd; window_size + 4]

// Notes where the line feeds are in the first `size` bytes, and returns their count. Finding them
// first lets the processor work on several lines at once.
pub inline fn find_line_ends(window: [u8], size: Int, edit ends: LineEnds) -> Int {
  require window.size == window_room, 0 <= size <= window_size

  var count = 0
  for block in 0..size.ceil_div(64) {
    at = 64 * block
    var found = wide.mask64(window, at, byte => byte == '\n')
    more = found.count_ones()

    // Writing a fixed number, whether or not there are so many, saves a branch that's hard to
    // predict.
    edit slots = ends[count..][..3]
    for k in 0..3 {
      slots[k] = u16(at + masks.first_set_bit(found))
      found = masks.clear_first_set_bit(found)
    }

    var extra = count + 3
    while found != 0 {
      ends[extra] = u16(at + masks.first_set_bit(found))
      found = masks.clear_first_set_bit(found)
      extra += 1
    }

    count += more
  }

  while count > 0 and ends[count - 1] >= size { count -= 1 }
  count
}

// A usual line isn't indented, and has one space after its first word, then a value, and then
// nothing but a CR. This passes such a line's value to `found`, by its bounds.
inline fn if_usual<E>(window: [u8], start: Int, end: Int, found: fn(Int, Int) fails E) -> Bool {
  require window.size == window_room, 1 <= start <= window_size + 64, 2 <= end <= window_size

  if window[start - 1] != ' ' or window[start] <= ' ' { return false }
  var value_end = end
  if window[end - 1] <= ' ' {
    if window[end - 1] != '\r' or window[end - 2] <= ' ' { return false }
    value_end -= 1
  }

  found(start, value_end)
  true
}

// Each of these takes the line from `at` to `end`, and returns false unless it's usual and of that
// kind. `read_line` can then say what it is.
pub inline fn if_usual_paragraph<E>(
  window: [u8],
  at: Offset,
  end: LineEnd,
  found: fn(Int, Int) fails E,
) -> Bool {
  require window.size == window_room

  if end < at + 3 { return false }

  // Quotes and text come in any order, so no branch tells them apart.
  word_size = masks.bitmask_x32(k => window[at + k] != '>').trailing_zeros()
    + 4 * Int(window.load_le32(at) == text_word)
  word_size > 0 and if_usual(window, at + word_size + 1, end, found)
}

pub inline fn if_usual_message<E>(
  window: [u8],
  at: Offset,
  end: LineEnd,
  found: fn(Int, Int) fails E,
) -> Bool {
  require window.size == window_room

  end > at + 8 and window.load_le64(at) == message_word and if_usual(window, at + 8, end, found)
}

pub inline fn if_usual_references<E>(
  window: [u8],
  at: Offset,
  end: LineEnd,
  found: fn(Int, Int) fails E,
) -> Bool {
  require window.size == window_room

  end > at + 11
    and starts_with(window, at, references_words)
    and if_usual(window, at + 11, end, found)
}

pub inline fn if_usual_attachment<E>(
  window: [u8],
  at: Offset,
  end: LineEnd,
  found: fn(Int, Int) fails E,
) -> Bool {
  require window.size == window_room

  end > at + 11
    and starts_with(window, at, attachment_words)
    and if_usual(window, at + 11, end, found)
}

inline fn starts_with(window: [u8], at: Offset, words: (u64, u64)) -> Bool {
  window.load_le64(at) == words.0 and window.load_le64(at + 3) == words.1
}
