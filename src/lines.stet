// Reads one line of a case file. Its first word says what the rest is, as README.md describes.

pub type Kind = blank | message | references | paragraph | attachment | unknown

// The value is the rest of the line after its first word, without blanks at either end.
pub data Line { kind: Kind, value_start: Size, value_end: Size, next: Size }

pub const blanks = ascii_set(" \t")

pub inline fn is_blank(byte: u8) -> Bool { byte == ' ' or byte == '\t' }
pub inline fn is_control(byte: u8) -> Bool { byte < ' ' or byte == 0x7f }

inline fn kind_of(word: [u8]) -> Kind {
  if word.is_empty() { return :blank }
  if word == "text" or word.all(byte => byte == '>') { return :paragraph }
  if word == "message" { return :message }
  if word == "references" { return :references }
  if word == "attachment" { :attachment } else { :unknown }
}

// Reads the line that starts at `at`.
pub fn read_line(text: [u8], at: Size) -> Line {
  whole = text[at..at + text[at..].find_or_end('\n')]
  end = at + whole.trim_end().size
  line = text[at..end].trim_start()
  word_end = line.find_in_or_end(blanks)
  Line {
    kind: kind_of(line[..word_end]),
    value_start: end - line[word_end..].trim_start().size,
    value_end: end,
    next: at + whole.size + 1,
  }
}
