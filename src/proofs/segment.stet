// What a parser has packed partway through, and how each kind of line adds to that.
part of segment

// The references that have been written, which for the latest message may be yet to come.
spec fn Parser.ended_references(self) -> List<List<u8>> {
  all = references_of(@messages())
  if @has_references or all.size == 0 { all } else { all[..all.size - 1] }
}

spec fn are_runs_open(runs: [Run], next_start: Int, references: [[u8]]) -> Bool {
  are_runs(runs, references) and next_start == joined(references.first_items(count_in(runs))).size
}

spec fn Parser.is_packed(self) -> Bool {
  messages = @messages()
  are_allowed(@segment.lines)
    and @segment.records.fits()
    and are_records(@segment.records.text(), @segment.starts, messages)
    and @segment.hash_mask == @tuning.hash_mask
    and hashes_in(@segment.ids) + @hashes == hashes_of(messages, @segment.hash_mask)
    and @has_references
      == (messages.size == 0 or messages[messages.size - 1].references is not none)
    and @has_sent == (messages.size == 0 or messages[messages.size - 1].sent is not none)
    and @segment.references.fits()
    and @segment.references.text() == joined(@ended_references())
    and count_in(@segment.runs) + @hashes.size == messages.size
    and (messages.size == 0 or @hashes.size > 0)
    and are_runs_open(@segment.runs, @run_start, references_of(messages))
}

spec fn is_message(line: [u8]) -> Bool { kind_named(word_in(line)) is :message }

// A segment's first line is a message.
spec fn Parser.can_start(self, line: [u8]) -> Bool { @messages().size > 0 or is_message(line) }

spec fn has_line_at(text: [u8], at: Int) -> Bool { 0 <= at < text.size and text[at..].has('\n') }

spec fn line_at(text: [u8], at: Int) -> [u8] {
  if has_line_at(text, at) { text[at..at + text[at..].find_or_end('\n')] } else { [] }
}

spec fn lines_of(window: [u8], ends: [LineEnd]) -> List<List<u8>> {
  range_list(0, ends.size).map(k => window.slice(line_start(ends, k), ends.get(k) else 0) else [])
}

spec fn is_value_of(line: [u8], kind: Kind, text: [u8], start: Int, end: Int) -> Bool {
  0 <= start <= end <= text.size
    and not line.has('\n')
    and not has_inner_return(line)
    and not text[start..end].has('\n')
    and kind_named(word_in(line)) == kind
    and value_in(line) == text[start..end]
}

spec fn are_paragraphs(all: [[u8]]) -> Bool {
  every line in all {
    kind_named(word_in(line)) is :paragraph and not line.has('\n')
  }
}

// What a line adds to the latest record.
spec fn packed_item(line: [u8]) -> List<u8> {
  match kind_named(word_in(line)) {
    :paragraph if value_in(line).size > 0 => value_in(line) + ['\n']
    :attachment => case_file.attachment_item(value_in(line)) + ['\n']
    else => []
  }
}

spec fn packed_items(all: [[u8]]) -> List<u8> { all.flat_map(line => packed_item(line)) }

// Whether the messages differ in nothing but their items.
spec fn have_same_heads(messages: [Message], others: [Message]) -> Bool {
  messages.size == others.size
    and (every mask: u64 { hashes_of(messages, mask) == hashes_of(others, mask) })
    and references_of(messages) == references_of(others)
    and (messages.size == 0
      or messages[messages.size - 1].references == others[others.size - 1].references)
    and (messages.size == 0 or messages[messages.size - 1].sent == others[others.size - 1].sent)
}

proof fn empty_line_is_blank(line: [u8]) {
  require line.size == 0
  claim kind_named(word_in(line)) is :blank
}

proof fn record_is_started(records: [u8], starts: [u32], messages: [Message], message: Message) {
  require are_records(records, starts, messages), message.items.size == 0
  claim if records.size <= u32.max_value() {
    are_records(records + message.id + ['\n'], starts + [u32(records.size)], messages + [message])
  }
}

proof fn item_is_packed(records: [u8], starts: [u32], messages: [Message], line: [u8]) {
  require are_records(records, starts, messages), messages.size > 0
  require kind_named(word_in(line)) is :paragraph | :attachment | :blank
  claim are_records(records + packed_item(line), starts, after_line(messages, line))
  claim have_same_heads(messages, after_line(messages, line))

  last = messages.size - 1
  prove after_line(messages, line)[last].record() == messages[last].record() + packed_item(line)
  prove (records + packed_item(line))[starts[last]..] == records[starts[last]..] + packed_item(line)
}

proof fn attachment_is_split(line: [u8], text: [u8], start: Int, gap: Int, end: Int) {
  require is_value_of(line, :attachment, text, start, end), start <= gap < end
  require is_blank(text[gap]), every at in start..gap { not is_blank(text[at]) }
  claim word_in(value_in(line)) == text[start..gap]
  claim value_in(value_in(line)) == text[gap..end].trim()
  claim text[gap..end].trim() == text[end - text[gap..end].trim().size..end]

  value = value_in(line)
  prove value.trim() == value
  prove value[gap - start..] == text[gap..end]
}

proof fn paragraphs_are_packed(records: [u8], starts: [u32], read: [[u8]], more: [[u8]]) {
  require are_records(records, starts, messages_in(read)), are_allowed(read), are_paragraphs(more)
  require every line in more { not has_inner_return(line) }
  require more.size == 0 or messages_in(read).size > 0
  claim are_records(records + packed_items(more), starts, messages_in(read + more))
  claim are_allowed(read + more) and have_same_heads(messages_in(read), messages_in(read + more))
  decreases more.size

  if more.last() is some(last) {
    earlier = more[..more.size - 1]
    paragraphs_are_packed(records, starts, read, earlier)
    item_is_packed(records + packed_items(earlier), starts, messages_in(read + earlier), last)
    prove records + packed_items(more) == records + packed_items(earlier) + packed_item(last)
  }
}

proof fn references_are_ended(parser: Parser) {
  require parser.is_packed()
  claim parser.has_references
    or joined(parser.ended_references()) + ['\n'] == joined(references_of(parser.messages()))
}

proof fn run_is_ended(runs: [Run], run: Run, references: [[u8]]) {
  require are_runs_open(runs, run.references_start, references),
    count_in(runs) + run.count == references.size
  claim are_runs_open(runs + [run], joined(references).size, references)
}

// A run's start only depends on the references before it.
proof fn runs_stay(runs: [Run], next_start: Int, references: [[u8]], changed: [[u8]]) {
  require are_runs_open(runs, next_start, references)
  require count_in(runs) <= references.size <= changed.size,
    changed[..count_in(runs)] == references[..count_in(runs)]
  claim are_runs_open(runs, next_start, changed)

  prove every k in 0..runs.size {
    changed.first_items(count_in(runs[..k])) == references.first_items(count_in(runs[..k]))
  }
}

proof fn references_are_packed(parser: Parser, line: [u8]) {
  require parser.is_packed(), not parser.has_references, kind_named(word_in(line)) is :references
  claim are_records(
    parser.segment.records.text(),
    parser.segment.starts,
    after_line(parser.messages(), line),
  )
  claim hashes_of(after_line(parser.messages(), line), parser.segment.hash_mask)
    == hashes_of(parser.messages(), parser.segment.hash_mask)
  claim joined(references_of(after_line(parser.messages(), line)))
    == joined(parser.ended_references()) + value_in(line) + ['\n']
  claim are_runs_open(
    parser.segment.runs,
    parser.run_start,
    references_of(after_line(parser.messages(), line)),
  )

  after = after_line(parser.messages(), line)
  prove references_of(after) == parser.ended_references() + [value_in(line)]
  runs_stay(
    parser.segment.runs,
    parser.run_start,
    references_of(parser.messages()),
    references_of(after),
  )
}

proof fn first_line_is_split(text: [u8], at: Int, size: Int) {
  require 0 <= at < size <= text.size, text[size - 1] == '\n'
  claim has_line_at(text, at)
    and is_line(text, at, at + line_at(text, at).size)
    and at + line_at(text, at).size < size
  claim lines_in(text[at..size])
    == [line_at(text, at)] + lines_in(text[at + line_at(text, at).size + 1..size])
}

proof fn returns_end_lines(window: [u8], size: Int, ends: [LineEnd]) {
  require lines.are_returns_paired(window, size)
  require are_line_ends(window, ends), every end in ends { end < size }
  claim every line in lines_of(window, ends) { not has_inner_return(line) }
}

proof fn window_is_split(text: [u8], at: Int, size: Int, ends: [LineEnd]) {
  require 0 <= at < size <= text.size, at + window_room <= text.size, text[size - 1] == '\n'
  require are_line_ends(text[at..][..window_room], ends), every end in ends { at + end < size }
  claim lines_in(text[at..size])
    == lines_of(text[at..][..window_room], ends)
      + lines_in(text[at + line_start(ends, ends.size)..size])
  decreases ends.size

  if ends.last() is some(end) {
    earlier = ends[..ends.size - 1]
    window_is_split(text, at, size, earlier)
  }
}
