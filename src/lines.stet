// Reads one line of a case file. Its first word says what the rest is, as README.md describes.
import masks
import ./wide

part proofs/lines

pub type Kind = blank | message | references | sent | paragraph | attachment | unknown

// The value is the rest of the line after its first word, without blanks at either end.
pub data Line { kind: Kind, value_start: Size, value_end: Size, next: Size, has_inner_return: Bool }

const blanks = ascii_set(" \t")

pub inline fn is_blank(byte: u8) -> Bool { byte == ' ' or byte == '\t' }
pub inline fn is_control(byte: u8) -> Bool { byte < ' ' or byte == 0x7f }

// A line's first word, and the rest of it. Neither has blanks at either end.
pub spec fn word_in(line: [u8]) -> [u8] {
  opaque

  line.trim()[..line.trim().find_in_or_end(blanks)]
}

pub spec fn value_in(line: [u8]) -> [u8] {
  opaque

  line.trim()[line.trim().find_in_or_end(blanks)..].trim()
}

// Whether a carriage return has something other than blanks on both sides of it.
pub spec fn has_inner_return(line: [u8]) -> Bool {
  opaque

  line.trim().has('\r')
}

pub spec fn kind_named(word: [u8]) -> Kind {
  if word.size == 0 { return :blank }
  if word == "message".bytes { return :message }
  if word == "references".bytes { return :references }
  if word == "sent".bytes { return :sent }
  if word == "attachment".bytes { return :attachment }
  if word == "text".bytes or every byte in word { byte == '>' } { :paragraph } else { :unknown }
}

// Whether a whole line goes from `at` to the line feed at `end`.
pub spec fn is_line(text: [u8], at: Int, end: Int) -> Bool {
  0 <= at <= end < text.size and text[end] == '\n' and every i in at..end { text[i] != '\n' }
}

// Whether that line is of this kind, and has its value between these bounds.
pub spec fn is_read_as(
  text: [u8],
  at: Int,
  end: Int,
  kind: Kind,
  start: Int,
  value_end: Int,
) -> Bool {
  is_line(text, at, end)
    and at <= start <= value_end <= end
    and kind_named(word_in(text[at..end])) == kind
    and value_in(text[at..end]) == text[start..value_end]
    and every i in value_end..end { text[i] <= ' ' }
}

inline fn kind_of(word: [u8]) -> Kind {
  claim result == kind_named(word)

  if word.is_empty() { return :blank }
  if word == "text" or word.all(byte => byte == '>') { return :paragraph }
  if word == "message" { return :message }
  if word == "references" { return :references }
  if word == "sent" { return :sent }
  if word == "attachment" { :attachment } else { :unknown }
}

// Reads the line that starts at `at`.
pub fn read_line(text: [u8], at: Size) -> Line {
  claim if text[at..].has('\n') {
    is_read_as(text, at, result.next - 1, result.kind, result.value_start, result.value_end)
      and result.has_inner_return == has_inner_return(text[at..result.next - 1])
  }

  whole = text[at..at + text[at..].find_or_end('\n')]
  end = at + whole.trim_end().size
  line = text[at..end].trim_start()
  word_end = line.find_in_or_end(blanks)
  prove line == whole.trim()
  prove value_in(whole) == line[word_end..].trim_start()
  Line {
    kind: kind_of(line[..word_end]),
    value_start: end - line[word_end..].trim_start().size,
    value_end: end,
    next: at + whole.size + 1,
    has_inner_return: line.has('\r'),
  }
}

const text_word = "text".bytes.load_le32(0)
const message_word = "message ".bytes.load_le64(0)
const references_words = ("referenc".bytes.load_le64(0), "erences ".bytes.load_le64(0))
const attachment_words = ("attachme".bytes.load_le64(0), "achment ".bytes.load_le64(0))

// The rest of this module works in a window on the input, which starts with a line. Its fixed size
// lets the compiler drop nearly every guard, and it stays in the nearest cache.
pub const window_size = 4096
pub const window_room = window_size + 2 * wide.margin

pub type Offset = Int where 0 <= it <= window_size + 1
pub type LineEnd = u16 where it <= window_size
pub type LineEnds = [LineEnd; window_size + 4]

// Where line `k` starts, among those that end at `ends`.
pub spec fn line_start(ends: [LineEnd], k: Int) -> Int {
  if 0 < k <= ends.size { ends[k - 1] + 1 } else { 0 }
}

// Whether these are the ends of a window's first lines, with none left out.
pub spec fn are_line_ends(window: [u8], ends: [LineEnd]) -> Bool {
  every k, end in ends { is_line(window, line_start(ends, k), end) }
}

// Whether each carriage return in the first `size` bytes has a line feed right after it.
pub spec fn are_returns_paired(window: [u8], size: Int) -> Bool {
  size < window.size and every at in 0..size { window[at] != '\r' or window[at + 1] == '\n' }
}

// Notes where the line feeds are in the first `size` bytes, and returns their count. Finding them
// first lets the processor work on several lines at once.
pub inline fn find_line_ends(window: [u8], size: Int, edit ends: LineEnds) -> Int {
  require window.size == window_room, 0 <= size <= window_size
  claim 0 <= result <= ends.size and are_line_ends(window, ends[..result])
  claim every end in ends[..result] { end < size }

  var count = 0
  for block in 0..size.ceil_div(64) {
    invariant are_ends_before(window, ends, count, 64 * block)

    at = 64 * block
    var found = wide.mask64(window, at, byte => byte == '\n')
    more = found.count_ones()
    spec var next = at, noted = count

    // Writing a fixed number, whether or not there are so many, saves a branch that's hard to
    // predict.
    _ = ends[count..][..3]
    for k in 0..3 {
      invariant are_ends_left(window, at, found, next)
        and are_ends_before(window, ends, noted, next)
      invariant noted + found.count_ones() == count + more
      invariant noted == count + k or (found == 0 and noted < count + k)

      ends[count + k] = u16(at + masks.first_set_bit(found))
      proof one_bit_is_cleared(found)
      spec next = if found == 0 { next } else { at + masks.first_set_bit(found) + 1 }
      spec noted += Int(found != 0)
      found = masks.clear_first_set_bit(found)
    }

    var extra = count + 3
    while found != 0 {
      invariant are_ends_left(window, at, found, next)
        and are_ends_before(window, ends, noted, next)
      invariant noted + found.count_ones() == count + more and (found == 0 or noted == extra)

      ends[extra] = u16(at + masks.first_set_bit(found))
      proof one_bit_is_cleared(found)
      spec next = at + masks.first_set_bit(found) + 1
      spec noted += 1
      found = masks.clear_first_set_bit(found)
      extra += 1
    }

    prove every i in next..at + 64 { window[i] != '\n' } by { prove not has_bit(found, i - at) }
    count += more
  }

  while count > 0 and ends[count - 1] >= size {
    invariant 0 <= count <= ends.size and are_line_ends(window, ends[..count])

    count -= 1
  }

  proof line_ends_ascend(window, ends[..count])
  count
}

// Returns true if a carriage return in the first `size` bytes has no line feed right after it. One
// that's a little further on may count too.
pub inline fn has_lone_return(window: [u8], size: Int) -> Bool {
  require window.size == window_room, 0 <= size <= window_size
  claim result or are_returns_paired(window, size)

  for block in 0..size.ceil_div(64) {
    bytes = window[64 * block..][..65]
    if masks.bitmask_x64(k => (bytes[k] == '\r') & (bytes[k + 1] != '\n')) != 0 { return true }
  }

  false
}

// The bounds of a line's value.
pub data Value { start: Int, end: Int }

// A usual line isn't indented, and has one space after its first word, then a value, and then
// nothing but a CR. This returns such a line's value, if it's at `start`.
inline fn usual_value(window: [u8], start: Int, end: Int) -> Value? {
  require window.size == window_room, 1 <= start <= window_size + 64, 2 <= end <= window_size
  claim if result is some(value) {
    value.start == start and is_usual(window, start, value.end, end)
  }

  if window[start - 1] != ' ' or window[start] <= ' ' { return none }
  if window[end - 1] > ' ' { return Value { start, end } }
  if window[end - 1] != '\r' or window[end - 2] <= ' ' { return none }
  Value { start, end: end - 1 }
}

// Each of these takes the line from `at` to `end`, and returns none unless it's usual and of that
// kind. `read_line` can then say what it is.
pub inline fn usual_paragraph(window: [u8], at: Offset, end: LineEnd) -> Value? {
  require window.size == window_room
  proved require is_line(window, at, end)
  claim if result is some(value) {
    value.start < value.end and is_read_as(window, at, end, :paragraph, value.start, value.end)
  }

  if end < at + 3 { return none }

  // Quotes and text come in any order, so no branch tells them apart.
  mark_count = masks.bitmask_x32(k => window[at + k] != '>').trailing_zeros()
  word_size = mark_count + 4 * Int(window.load_le32(at) == text_word)
  if word_size == 0 { return none }
  value = try usual_value(window, at + word_size + 1, end)

  proof usual_line_is_read(window, at, value.start, value.end, end)
  value
}

pub inline fn usual_message(window: [u8], at: Offset, end: LineEnd) -> Value? {
  require window.size == window_room
  proved require is_line(window, at, end)
  claim if result is some(value) {
    is_read_as(window, at, end, :message, value.start, value.end)
  }

  if end <= at + 8 or window.load_le64(at) != message_word { return none }
  value = try usual_value(window, at + 8, end)
  value
}

pub inline fn usual_references(window: [u8], at: Offset, end: LineEnd) -> Value? {
  require window.size == window_room
  proved require is_line(window, at, end)
  claim if result is some(value) {
    is_read_as(window, at, end, :references, value.start, value.end)
  }

  if end <= at + 11 or not starts_with(window, at, references_words) { return none }
  value = try usual_value(window, at + 11, end)
  value
}

pub inline fn usual_attachment(window: [u8], at: Offset, end: LineEnd) -> Value? {
  require window.size == window_room
  proved require is_line(window, at, end)
  claim if result is some(value) {
    is_read_as(window, at, end, :attachment, value.start, value.end)
  }

  if end <= at + 11 or not starts_with(window, at, attachment_words) { return none }
  value = try usual_value(window, at + 11, end)
  value
}

inline fn starts_with(window: [u8], at: Offset, words: (u64, u64)) -> Bool {
  window.load_le64(at) == words.0 and window.load_le64(at + 3) == words.1
}
