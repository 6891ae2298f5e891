// Parses a case file. Each line's first word says what the rest of it is, as README.md describes.
// Messages borrow the input, so no text is copied.
import parallel
import ./tuning { Tuning }

pub data Message {
  offset: Size,  // where its first line starts in the input
  id: [u8],
  references: [u8],  // identifiers with blanks between them, oldest first
  body: [u8],        // the lines after its first
}

// A paragraph or an attachment.
pub data Item { is_attachment: Bool, bytes: [u8] }

pub table Problem | explanation: Str {
  unknown_line    | "a line has to start with message, references, text, attachment or >"
  outside_message | "this comes before the first message line"
  bad_id          | "a message needs one identifier, with no blanks or control characters"
  bad_references  | "a reference has a control character"
  more_references | "this message already has a references line"
  bad_attachment  | "an attachment needs a fingerprint and a name"
}

pub data BadLine { offset: Size, problem: Problem }

type Kind = blank | message | references | paragraph | attachment | unknown
data Line { kind: Kind, value: [u8] }

const blanks = ascii_set(" \t")
const byte_order_mark: [u8; 3] = [0xef, 0xbb, 0xbf]

inline fn is_blank(byte: u8) -> Bool { byte == ' ' or byte == '\t' }
inline fn is_control(byte: u8) -> Bool { byte < ' ' or byte == 0x7f }

inline fn kind_of(word: [u8]) -> Kind {
  if word.is_empty() { return :blank }
  if word == "text" or word.all(byte => byte == '>') { return :paragraph }
  if word == "message" { return :message }
  if word == "references" { return :references }
  if word == "attachment" { :attachment } else { :unknown }
}

// Reads the line that starts at `at`, and moves `at` to the start of the next one.
inline fn read_line(text: [u8], edit at: Int) -> Line {
  rest = text[at..]
  size = rest.find_or_end('\n')
  at += min(size + 1, rest.size)

  line = rest[..size].trim()
  var word_end = 0
  while word_end < line.size and not is_blank(line[word_end]) { word_end += 1 }
  Line { kind: kind_of(line[..word_end]), value: line[word_end..].trim_start() }
}

// A message's paragraphs and attachments, in order. An empty paragraph isn't one.
pub type Items { body: [u8], at: Int }

pub Items is Iterator {
  inline fn next(edit self) -> Item? {
    while @at < @body.size {
      line = read_line(@body, edit @at)
      if line.kind is :paragraph | :attachment and not line.value.is_empty() {
        return Item { is_attachment: line.kind is :attachment, bytes: line.value }
      }
    }

    none
  }
}

pub fn Message.items(self) -> Items { Items { body: @body, at: 0 } }

// Splits a message's references into the earlier ones and the last, which is empty if there's none.
pub inline fn split_last_reference(references: [u8]) -> ([u8], [u8]) {
  var start = references.size
  while start > 0 and not is_blank(references[start - 1]) { start -= 1 }
  (references[..start].trim_end(), references[start..])
}

// Returns where the first message line at or after `start` begins, or else the input's size.
fn next_message(input: [u8], start: Int) -> Int {
  var at = start
  while at < input.size {
    line_start = at
    if read_line(input, edit at).kind is :message { return line_start }
  }

  input.size
}

// Cuts the input into pieces that each hold whole messages, and returns their bounds.
fn piece_bounds(input: [u8], piece_bytes: Int) -> List<Int> {
  var end = if input.starts_with(byte_order_mark) { byte_order_mark.size } else { 0 }
  var bounds: List<Int> = [end]
  while end < input.size {
    var at = min(end + piece_bytes, input.size)
    _ = read_line(input, edit at)  // This may be only the end of a line.
    end = next_message(input, at)
    bounds.push(end)
  }

  bounds
}

// Reads the message whose first line starts at `at`, and moves `at` to the next message.
fn read_message(input: [u8], edit at: Int) -> Message {
  offset = at
  id = read_line(input, edit at).value
  if id.is_empty() or id.any(byte => is_blank(byte) or is_control(byte)) {
    fail BadLine { offset, problem: :bad_id }
  }

  body_start = at
  var references: [u8]? = none
  while at < input.size {
    var next = at
    line = read_line(input, edit next)
    match line.kind {
      :message => break
      :blank | :paragraph => {}
      :unknown => fail BadLine { offset: at, problem: :unknown_line }
      :attachment => if line.value.find_in(blanks) is none {
        fail BadLine { offset: at, problem: :bad_attachment }
      }
      :references => {
        if references is not none { fail BadLine { offset: at, problem: :more_references } }
        if line.value.any(byte => is_control(byte) and not is_blank(byte)) {
          fail BadLine { offset: at, problem: :bad_references }
        }

        references = line.value
      }
    }

    at = next
  }

  Message { offset, id, references: references else input[..0], body: input[body_start..at] }
}

// Parses the messages from `start` to the end of `input`.
fn parse_piece(input: [u8], start: Int) -> List<Message> {
  var messages = List<Message>(), at = start
  while at < input.size {
    var next = at
    match read_line(input, edit next).kind {
      :blank => at = next
      :message => messages.push(read_message(input, edit at))
      :unknown => fail BadLine { offset: at, problem: :unknown_line }
      else => fail BadLine { offset: at, problem: :outside_message }
    }
  }

  messages
}

// Returns the messages in order, or fails with the first bad line.
pub fn parse(input: [u8], tuning: Tuning) -> List<Message> {
  bounds = piece_bounds(input, tuning.piece_bytes)
  parallel.filled_by(bounds.size - 1, k => parse_piece(input[..bounds[k + 1]], bounds[k])).flatten()
}

// Lines are only counted when there's something to report.
pub fn line_number(input: [u8], offset: Size) -> Int {
  1 + input[..offset].count(byte => byte == '\n')
}
