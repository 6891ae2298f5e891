// What a case file means, as README.md describes it. This is only for claims, and is never run.
import ./bodies { lines_in }
import ./lines { has_inner_return, is_blank, is_control, kind_named, value_in, word_in }

// An item is a paragraph, or a space and then an attachment.
pub spec data Message {
  id: List<u8>,
  references: List<u8>?,
  sent: List<u8>?,
  items: List<List<u8>>,
}

// Whether a line can come after these messages.
pub spec fn is_allowed(messages: [Message], line: [u8]) -> Bool {
  if has_inner_return(line) { return false }
  value = value_in(line)
  match kind_named(word_in(line)) {
    :blank => true
    :message => value.size > 0
      and every byte in value { not is_blank(byte) and not is_control(byte) }
    :references => (messages.last() is some(latest) and latest.references is none)
      and every byte in value { is_blank(byte) or not is_control(byte) }
    :sent => value.size > 0 and messages.last() is some(latest) and latest.sent is none
    :paragraph => messages.size > 0
    :attachment => messages.size > 0 and any byte in value { is_blank(byte) }
    :unknown => false
  }
}

// An attachment is its fingerprint and its name, however they were spaced.
pub spec fn attachment_item(value: [u8]) -> List<u8> {
  [' '] + word_in(value) + [' '] + value_in(value)
}

// The messages, once another line has been read.
pub spec fn after_line(messages: [Message], line: [u8]) -> List<Message> {
  (kind, value) = (kind_named(word_in(line)), value_in(line))
  if kind is :message {
    return messages + [Message { id: value, references: none, sent: none, items: [] }]
  }

  latest = messages.last() else return messages
  messages.with_item_at(messages.size - 1, match kind {
    :references => Message { ..latest, references: value }
    :sent => Message { ..latest, sent: value }
    :paragraph if value.size > 0 => Message { ..latest, items: latest.items + [value] }
    :attachment => Message { ..latest, items: latest.items + [attachment_item(value)] }
    else => latest
  })
}

pub spec fn messages_in(lines: [[u8]]) -> List<Message> {
  opaque

  last = lines.last() else return []
  after_line(messages_in(lines[..lines.size - 1]), last)
}

pub spec fn are_allowed(lines: [[u8]]) -> Bool {
  opaque

  last = lines.last() else return true
  earlier = lines[..lines.size - 1]
  are_allowed(earlier) and not last.has('\n') and is_allowed(messages_in(earlier), last)
}

pub spec fn Message.reference_list(self) -> List<List<u8>> { (@references else []).word_list() }

// These lines, with a line feed after each.
pub spec fn joined(lines: [[u8]]) -> List<u8> { lines.flat_map(line => line + ['\n']) }

pub spec fn Message.record(self) -> List<u8> { @id + ['\n'] + joined(@items) }

pub proof fn one_more_line(lines: [[u8]], line: [u8]) {
  claim messages_in(lines + [line]) == after_line(messages_in(lines), line)
  claim are_allowed(lines + [line])
    == (are_allowed(lines) and not line.has('\n') and is_allowed(messages_in(lines), line))
  claim joined(lines + [line]) == joined(lines) + line + ['\n']
}

pub proof fn joined_lines_split(lines: [[u8]]) {
  require every line in lines { not line.has('\n') }
  claim lines_in(joined(lines)) == lines

  if lines.size > 0 {
    joined_lines_split(lines[1..])
    prove joined(lines) == lines[0] + ['\n'] + joined(lines[1..])
  }
}

// What every message that's read from allowed lines is like. No part of it has a line ending of
// either kind, so no other message can be hidden in it.
pub spec fn Message.is_well_formed(self) -> Bool {
  references = @references else []
  @id.size > 0
    and (every byte in @id { byte > ' ' })
    and (every item in @items { not item.has('\n') and not item.has('\r') })
    and (every byte in references { byte >= ' ' or byte == '\t' })
    and (references.size == 0 or references[references.size - 1] > ' ')
}

pub proof fn messages_are_well_formed(lines: [[u8]]) {
  require are_allowed(lines)
  claim every message in messages_in(lines) { message.is_well_formed() }

  if lines.last() is some(last) {
    earlier = lines[..lines.size - 1]
    messages_are_well_formed(earlier)
    value_is_trimmed(last)
    value_is_one_line(last)
  }
}

proof fn value_is_one_line(line: [u8]) {
  require not line.has('\n'), not has_inner_return(line)
  claim not value_in(line).has('\n') and not attachment_item(value_in(line)).has('\n')
  claim not value_in(line).has('\r') and not attachment_item(value_in(line)).has('\r')
}

proof fn value_is_trimmed(line: [u8]) {
  claim value_in(line).last() is none
    or (value_in(line).last() is some(byte) and not is_blank(byte))
}
