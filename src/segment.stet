// Parses one stretch of a case file, a chunk at a time, and packs its messages into records.
//
// A record has the identifier and then each paragraph and attachment, with a line feed after each.
// Quote marks are gone, so a reply that quotes a whole message has that message's very bytes in it.
import leb128
import ./buffer { Buffer }
import ./id_table { Batch }
import ./lines {
  LineEnd, LineEnds, Offset, Value, is_blank, is_control, read_line, window_room, window_size,
}
import ./tuning { Tuning }
import ./wide { margin }

// This goes before an attachment. No paragraph starts with it.
const attachment_mark: u8 = ' '

const byte_order_mark: [u8; 3] = [0xef, 0xbb, 0xbf]

pub table Problem | explanation: Str {
  unknown_line    | "a line has to start with message, references, text, attachment or >"
  outside_message | "this comes before the first message line"
  bad_id          | "a message needs one identifier, with no blanks or control characters"
  bad_references  | "a reference has a control character"
  more_references | "this message already has a references line"
  bad_attachment  | "an attachment needs a fingerprint and a name"
}

// Some messages in a row, which one thread will find the parents of. Their references start at
// `references_start`.
pub data Run { count: Size, references_start: Size }

pub data Segment {
  records: Buffer,
  starts: List<u32> = [],  // where each record is
  references: Buffer,      // a line for each message
  runs: List<Run> = [],
  ids: List<Batch> = [],      // for each run
  line_steps: List<u8> = [],  // the lines from each message to the next, in LEB128
  line_count: Size = 0,       // the lines that were read, not counting one with a problem
  problem: Problem? = none,
}

// Gives up the spare room, which in a small segment is rounded up to a large share.
pub fn Segment.shrink(edit self) {
  @records.shrink()
  @references.shrink()
}

// Returns how many of the segment's lines come before a message.
pub fn Segment.lines_before(self, position: Int) -> Int {
  var lines = 0, at = 0
  for _ in 0..=position {
    lines += Int(leb128.read(@line_steps, edit at) else panic("each message has a step"))
  }

  lines
}

type Parser {
  segment: Segment,
  tuning: Tuning,
  hashes: List<u64> = [],  // of the identifiers in the latest run
  run_start: Size = 0,
  has_references: Bool = true,  // whether the latest message has its line, if there is one
  message_line: Size = 0,
}

inline fn Parser.end_message(edit self) {
  if not @has_references { @segment.references.add_byte('\n') }
}

fn Parser.end_run(edit self) {
  @segment.runs.push(Run { count: @hashes.size, references_start: @run_start })
  @segment.ids.push(Batch(@hashes))
  @hashes.clear()
  @run_start = @segment.references.size
}

// These take a line's value by its bounds in `text`, which has a margin after the line.

inline fn add_line(edit out: Buffer, text: [u8], start: Int, end: Int, step: Size) {
  out.add_start(text[start..], end - start, step)
  out.add_byte('\n')
}

inline fn Parser.add_message(edit self, text: [u8], start: Int, end: Int) {
  id_end = wide.find_near(text, start, byte => byte <= ' ' or byte == 0x7f)
  if start == end or id_end < end { fail Problem.bad_id }

  @end_message()
  if @hashes.size == @tuning.run_size { @end_run() }
  @has_references = false
  leb128.put(edit @segment.line_steps, u64(@segment.line_count - @message_line))
  @message_line = @segment.line_count
  @hashes.push(@tuning.hash(text[start..end]))
  @segment.starts.push(u32(@segment.records.size))
  add_line(edit @segment.records, text, start, end, 64)
}

inline fn Parser.add_references(edit self, text: [u8], start: Int, end: Int) {
  if @has_references { fail Problem.more_references }
  if wide.find_far(text, start, byte => is_control(byte) and byte != '\t') < end {
    fail Problem.bad_references
  }

  @has_references = true
  add_line(edit @segment.references, text, start, end, margin)
}

inline fn Parser.add_attachment(edit self, text: [u8], start: Int, end: Int) {
  gap = wide.find_near(text, start, byte => is_blank(byte) or byte == '\n')
  if gap >= end { fail Problem.bad_attachment }
  @segment.records.add_byte(attachment_mark)
  add_line(edit @segment.records, text, start, end, 64)
}

// Adds any line, and returns where the next one starts, or none if it's a message at or after
// `limit`.
simd fn Parser.add_any_line(edit self, text: [u8], at: Size, limit: Int) -> Size? {
  line = read_line(text, at)
  (start, end) = (line.value_start, line.value_end)
  match line.kind {
    :paragraph => if start < end { add_line(edit @segment.records, text, start, end, margin) }
    :blank => {}
    :message => if at < limit { @add_message(text, start, end) } else { return none }
    :references => @add_references(text, start, end)
    :attachment => @add_attachment(text, start, end)
    :unknown => fail Problem.unknown_line
  }

  line.next
}

// Adds the usual paragraphs from line `next` on, which are most of a case, and moves past them.
inline fn add_paragraphs(
  edit out: Buffer,
  window: [u8],
  ends: [LineEnd],
  edit next: Size,
  edit at: Offset,
) {
  require window.size == window_room

  edit bytes = out.bytes[..]
  var size = Int(out.size)
  while next < ends.size {
    Value { start, end } = lines.usual_paragraph(window, at, ends[next]) else break
    wide.copy_over(window[start..], edit bytes[size..], end - start, margin)
    size += end - start
    bytes[size] = '\n'
    size += 1
    at = ends[next] + 1
    next += 1
  }

  out.size = size
}

// Adds the lines that end at `ends`. Returns false if it came to a message at or after `limit`.
inline fn Parser.add_window(edit self, window: [u8], ends: [LineEnd], limit: Int) -> Bool {
  require window.size == window_room

  first_line = @segment.line_count
  var at: Offset = 0, next: Size = 0
  loop {
    add_paragraphs(edit @segment.records, window, ends, edit next, edit at)

    // The other lines are tried in their usual order, which is far easier to predict than one
    // choice among them all.
    before = next
    if next < ends.size and ends[next] == at { (at, next) = (at + 1, next + 1) }

    @segment.line_count = first_line + next
    if next < ends.size and at < limit and lines.usual_message(window, at, ends[next]) is some(id) {
      @add_message(window, id.start, id.end)
      (at, next) = (ends[next] + 1, next + 1)
      @segment.line_count += 1
    }

    if next >= ends.size { return true }
    if lines.usual_references(window, at, ends[next]) is some(ids) {
      @add_references(window, ids.start, ids.end)
      (at, next) = (ends[next] + 1, next + 1)
    }

    if next > before { continue }
    if lines.usual_attachment(window, at, ends[next]) is some(file) {
      @add_attachment(window, file.start, file.end)
    } else if @add_any_line(window, at, limit) is none {
      return false
    }

    (at, next) = (ends[next] + 1, next + 1)
  }
}

// Adds the lines from `start` to `size`. Returns false if it came to a message at or after `limit`.
simd fn Parser.add_lines(edit self, text: [u8], start: Size, size: Size, limit: Int) -> Bool {
  @segment.records.make_room(size)
  @segment.references.make_room(size + 1)
  var at = start, ends: LineEnds = [0; window_size + 4]
  while at < size {
    window = text[at..][..window_room]
    count = lines.find_line_ends(window, min(size - at, window_size), edit ends)
    if count == 0 {
      at = @add_any_line(text, at, limit) else return false
      @segment.line_count += 1
    } else {
      if not @add_window(window, ends[..count], limit - at) { return false }
      at += ends[count - 1] + 1
    }
  }

  true
}

// Returns where the first message starts, or else `size`. What comes before it belongs to an
// earlier segment, unless this is the first.
fn Parser.skip_to_message(edit self, text: [u8], start: Size, size: Size, is_first: Bool) -> Size {
  var at = start
  while at < size {
    line = read_line(text, at)
    if line.kind is :message { return at }
    if is_first {
      if line.kind is :unknown { fail Problem.unknown_line }
      if line.kind is not :blank { fail Problem.outside_message }
      @segment.line_count += 1
    }

    at = line.next
  }

  size
}

// Fills the start of `chunk` with whole lines from `offset` on, and returns their size, which is 0
// at the end of the input. The last line is given a line feed if it has none.
fn read_lines<E>(
  offset: Int,
  edit chunk: List<u8>,
  read_at: fn(Int, edit [u8]) -> Int fails E,
) -> Size {
  loop {
    room = chunk.size - window_room
    size = read_at(offset, edit chunk[..room])
    if chunk[..size].find_last('\n') is some(last) { return last + 1 }
    if size == 0 { return 0 }
    if size < room {
      chunk[size] = '\n'
      return size + 1
    }

    chunk.grow_by(room, 0)
  }
}

// A segment has the messages whose first lines start from `start` to `end` in its input. Only the
// first segment of a case can have a byte-order mark, or lines that are in no message.
pub data Span { start: Size, end: Size, is_first: Bool }

// Returns where the span's first line starts, or none if it's all inside an earlier line.
fn first_line<E>(span: Span, edit chunk: [u8], read_at: fn(Int, edit [u8]) -> Int fails E) -> Int? {
  if span.start == 0 {
    var head = [u8(0); 3]
    has_mark = span.is_first and read_at(0, edit head) == head.size and head == byte_order_mark
    return if has_mark { head.size } else { 0 }
  }

  var offset = span.start - 1
  while offset < span.end {
    size = read_at(offset, edit chunk)
    if chunk[..size].find('\n') is some(at) { return offset + at + 1 }
    if size == 0 { break }
    offset += size
  }

  none
}

// `read_at` fills a slice from an offset, unless the input ends first, and returns how much it
// read.
pub fn Segment.new<E>(
  span: Span,
  tuning: Tuning,
  read_at: fn(Int, edit [u8]) -> Int fails E,
) -> Segment {
  span_size = span.end - span.start
  var chunk = List.filled(min(tuning.chunk_bytes, span_size + 1) + window_room, u8(0))
  var parser = Parser {
    tuning,
    segment: Segment {
      records: Buffer(span_size + 2 * chunk.size),
      references: Buffer(span_size / 2),
    },
  }

  var offset = first_line(span, edit chunk, read_at) else return take parser.segment

  // No other span would find a line that starts right after a byte-order mark.
  end = if span.is_first { max(span.end, offset + 1) } else { span.end }
  while offset < end or span.is_first or not parser.segment.starts.is_empty() {
    size = read_lines(offset, edit chunk, read_at)
    has_more = {
      start = if parser.segment.starts.is_empty() {
        parser.skip_to_message(chunk, 0, size, span.is_first)
      } else {
        0
      }

      size > 0 and parser.add_lines(chunk, start, size, end - offset)
    } catch problem {
      parser.segment.problem = problem
      false
    }

    if not has_more { break }
    offset += size
  }

  parser.end_message()
  if not parser.hashes.is_empty() { parser.end_run() }
  take parser.segment
}
