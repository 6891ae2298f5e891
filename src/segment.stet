// Parses one stretch of a case file, a chunk at a time, and packs its messages into records.
//
// A record has the identifier and then each paragraph and attachment, with a line feed after each.
// Quote marks are gone, so a reply that quotes a whole message has that message's very bytes in it.
import leb128
import ./bodies { lines_in }
import ./buffer { Buffer }
import ./case_file { Message, after_line, are_allowed, is_allowed, joined, messages_in }
import ./id_table { Batch, hashes_in }
import ./lines {
  Kind, LineEnd, LineEnds, Offset, Value, are_line_ends, has_inner_return, is_blank, is_control,
  is_line, kind_named, line_start, read_line, value_in, window_room, window_size, word_in,
}
import ./tuning { Tuning, hash_of }
import ./wide { margin }

part proofs/segment

// An attachment is packed as this mark, its fingerprint, one space and its name. No paragraph
// starts with the mark.
const attachment_mark: u8 = ' '

const byte_order_mark: [u8; 3] = [0xef, 0xbb, 0xbf]

pub table Problem | explanation: Str {
  inner_return    | "a carriage return is inside this line, and only a line feed ends one"
  cut_short       | "the case may be cut short, since its last line needs a line feed"
  unknown_line    | "a line has to start with message, references, sent, text, attachment or >"
  outside_message | "this comes before the first message line"
  bad_id          | "a message needs one identifier, with no blanks or control characters"
  bad_references  | "a reference has a control character"
  more_references | "this message already has a references line"
  empty_sent      | "a sent line has to say who sent the message, and when"
  more_sent       | "this message already has a sent line"
  bad_attachment  | "an attachment needs a fingerprint and a name"
}

// Some messages in a row, which one thread will find the parents of. Their references start at
// `references_start`.
pub data Run { count: Size, references_start: Size }

pub data Packed {
  records: Buffer,
  starts: List<u32> = [],         // where each record is
  references: Buffer,             // a line for each message
  sent_texts: List<u8> = [],      // a line for each message that has one
  sent_messages: List<u32> = [],  // those messages' positions
  runs: List<Run> = [],
  ids: List<Batch> = [],      // for each run
  line_steps: List<u8> = [],  // the lines from each message to the next, in LEB128
  line_count: Size = 0,       // the lines that were read, not counting one with a problem
  problem: Problem? = none,
  hash_mask: u64,
  // those that were read, from the first message
  lines: ProofOnly<List<List<u8>>> = proof_only([]),
}

// Whether each record has just its message's identifier, paragraphs and attachments.
pub spec fn are_records(records: [u8], starts: [u32], messages: [Message]) -> Bool {
  opaque

  starts.size == messages.size and every at, message in messages {
    end = if at + 1 < starts.size { Int(starts[at + 1]) } else { records.size }
    starts[at] <= end <= records.size and records[starts[at]..end] == message.record()
  }
}

pub spec fn hashes_of(messages: [Message], mask: u64) -> List<u64> {
  messages.map(message => hash_of(message.id, mask))
}

pub spec fn references_of(messages: [Message]) -> List<List<u8>> {
  messages.map(message => message.references else [])
}

pub spec fn count_in(runs: [Run]) -> Int { runs.sum(run => run.count) }

// Whether each run starts at its first message's line of references.
pub spec fn are_runs(runs: [Run], references: [[u8]]) -> Bool {
  opaque

  every k, run in runs {
    run.references_start == joined(references.first_items(count_in(runs[..k]))).size
  }
}

pub spec fn Packed.has_ids(self) -> Bool {
  hashes_in(@ids) == hashes_of(messages_in(@lines), @hash_mask)
}

pub spec fn Packed.has_references(self) -> Bool {
  references = references_of(messages_in(@lines))
  are_allowed(@lines)
    and @references.fits()
    and @references.text() == joined(references)
    and count_in(@runs) == references.size
    and are_runs(@runs, references)
}

// Whether its lines have all been packed, with nothing lost or added.
pub spec fn Packed.is_whole(self) -> Bool {
  @records.fits()
    and are_records(@records.text(), @starts, messages_in(@lines))
    and @has_ids()
    and @has_references()
}

pub type Segment { pub readonly packed: Packed }
  claim @packed.problem is not none or @packed.is_whole()

pub fn Segment.unwrap(take self) -> Packed { take @packed }

// Gives up the spare room, which in a small segment is rounded up to a large share.
pub fn Segment.shrink(edit self) {
  @packed.records.shrink()
  @packed.references.shrink()
}

// Adds the number of each message's line, given that of the segment's first line.
pub fn Packed.add_message_lines(self, first_line: Int, edit numbers: List<Int>) {
  var number = first_line, at = 0
  while leb128.read(@line_steps, edit at) is some(step) {
    number += Int(step)
    numbers.push(number)
  }
}

type Parser {
  segment: Packed,
  tuning: Tuning,
  hashes: List<u64> = [],  // of the identifiers in the latest run
  run_start: Size = 0,
  has_references: Bool = true,  // whether the latest message has its line, if there is one
  has_sent: Bool = true,        // the same, for its sent line
  message_line: Size = 0,
}

spec fn Parser.messages(self) -> List<Message> { messages_in(@segment.lines) }

// Whether, since `before`, it has read and packed just these lines.
spec fn Parser.has_read(self, before: Parser, more: [[u8]]) -> Bool {
  @is_packed() and @segment.lines == before.segment.lines + more
}

inline fn Parser.note_line(edit self, line: ProofOnly<List<u8>>) {
  proof case_file.one_more_line(@segment.lines, line)
  @segment.lines = proof_only(@segment.lines + [line])
}

inline fn Parser.end_message(edit self) {
  if not @has_references { @segment.references.add_byte('\n') }
}

fn Parser.end_run(edit self) {
  claim @segment.runs
    == old @segment.runs + [Run { count: old @hashes.size, references_start: old @run_start }]
  claim hashes_in(@segment.ids) == hashes_in(old @segment.ids) + old @hashes
  claim @hashes.size == 0 and @run_start == @segment.references.size

  @segment.runs.push(Run { count: @hashes.size, references_start: @run_start })
  @segment.ids.push(Batch(@hashes))
  @hashes.clear()
  @run_start = @segment.references.size
}

// These take a line's value by its bounds in `text`, which has a margin after the line. Each packs
// the line if it's allowed, and otherwise fails.

inline fn add_line(edit out: Buffer, text: [u8], start: Int, end: Int, step: Size) {
  claim if start <= end {
    0 <= start
      and end <= text.size
      and out.fits()
      and out.text() == (old out).text() + text[start..end] + ['\n']
  }

  out.add_start(text[start..], end - start, step)
  out.add_byte('\n')
}

inline fn Parser.add_message(
  edit self,
  text: [u8],
  start: Int,
  end: Int,
  line: ProofOnly<List<u8>>,
) {
  proved require @is_packed() and is_value_of(line, :message, text, start, end)
  claim succeeds == is_allowed((old self).messages(), line)
  claim if succeeds {
    @has_read(old self, [line]) and @messages().size > 0
  } else {
    @segment.lines == old @segment.lines
  }

  id_end = wide.find_near(text, start, byte => byte <= ' ' or byte == 0x7f)
  if start == end or id_end < end { fail Problem.bad_id }

  spec before = self
  @end_message()
  proof references_are_ended(before)
  prove @segment.references.text() == joined(references_of(@messages()))
  if @hashes.size == @tuning.run_size {
    proof run_is_ended(
      @segment.runs,
      Run { count: @hashes.size, references_start: @run_start },
      references_of(@messages()),
    )
    @end_run()
  }

  prove are_runs_open(@segment.runs, @run_start, references_of(@messages()))
  @has_references = false
  @has_sent = false
  leb128.put(edit @segment.line_steps, u64(@segment.line_count - @message_line))
  @message_line = @segment.line_count
  @hashes.push(@tuning.hash(text[start..end]))
  spec message = Message { id: text[start..end], references: none, sent: none, items: [] }
  proof record_is_started(@segment.records.text(), @segment.starts, @messages(), message)
  proof runs_stay(
    @segment.runs,
    @run_start,
    references_of(@messages()),
    references_of(@messages() + [message]),
  )
  @segment.starts.push(u32(@segment.records.size))
  add_line(edit @segment.records, text, start, end, 64)
  @note_line(line)
  prove @messages() == before.messages() + [message]
  prove references_of(@messages())[..@messages().size - 1] == references_of(before.messages())
  prove hashes_of(@messages(), @segment.hash_mask)
    == hashes_of(before.messages(), @segment.hash_mask) + [hash_of(message.id, @segment.hash_mask)]
}

inline fn Parser.add_references(
  edit self,
  text: [u8],
  start: Int,
  end: Int,
  line: ProofOnly<List<u8>>,
) {
  proved require @is_packed() and is_value_of(line, :references, text, start, end)
  claim succeeds == is_allowed((old self).messages(), line)
  claim if succeeds {
    @has_read(old self, [line]) and @messages().size > 0
  } else {
    @segment.lines == old @segment.lines
  }

  if @has_references { fail Problem.more_references }
  if wide.find_far(text, start, byte => is_control(byte) and byte != '\t') < end {
    fail Problem.bad_references
  }

  proof references_are_packed(self, line)
  @has_references = true
  add_line(edit @segment.references, text, start, end, margin)
  @note_line(line)
}

fn Parser.add_sent(edit self, text: [u8], start: Int, end: Int, line: ProofOnly<List<u8>>) {
  proved require @is_packed() and is_value_of(line, :sent, text, start, end)
  claim succeeds == is_allowed((old self).messages(), line)
  claim if succeeds {
    @has_read(old self, [line]) and @messages().size > 0
  } else {
    @segment.lines == old @segment.lines
  }

  if @has_sent { fail Problem.more_sent }
  if start == end { fail Problem.empty_sent }
  @has_sent = true
  @segment.sent_messages.push(u32(@segment.starts.size - 1))
  @segment.sent_texts.extend(text[start..end])
  @segment.sent_texts.push('\n')
  @note_line(line)
}

inline fn Parser.add_attachment(
  edit self,
  text: [u8],
  start: Int,
  end: Int,
  line: ProofOnly<List<u8>>,
) {
  proved require @is_packed()
    and is_value_of(line, :attachment, text, start, end)
    and @messages().size > 0
  claim succeeds == is_allowed((old self).messages(), line)
  claim if succeeds {
    @has_read(old self, [line]) and @messages().size > 0
  } else {
    @segment.lines == old @segment.lines
  }

  gap = wide.find_near(text, start, byte => is_blank(byte) or byte == '\n')
  if gap >= end { fail Problem.bad_attachment }
  name_start = end - text[gap..end].trim().size
  proof attachment_is_split(line, text, start, gap, end)
  proof item_is_packed(@segment.records.text(), @segment.starts, @messages(), line)
  @segment.records.add_byte(attachment_mark)
  @segment.records.add_start(text[start..], gap - start, 64)
  @segment.records.add_byte(' ')
  add_line(edit @segment.records, text, name_start, end, 64)
  prove @segment.records.text() == (old @segment.records).text() + packed_item(line)
  @note_line(line)
}

// Adds any line, and returns where the next one starts, or none if it's a message at or after
// `limit`.
simd fn Parser.add_any_line(edit self, text: [u8], at: Size, limit: Int) -> Size? {
  proved require @is_packed() and has_line_at(text, at) and @can_start(line_at(text, at))
  claim if succeeds and result is some(next) {
    @has_read(old self, [line_at(text, at)])
      and @messages().size > 0
      and is_line(text, at, next - 1)
  } else {
    @segment.lines == old @segment.lines
      and if succeeds {
        @is_packed() and at >= limit and is_message(line_at(text, at))
      } else {
        not is_allowed(@messages(), line_at(text, at))
      }
  }

  line = read_line(text, at)
  (start, end) = (line.value_start, line.value_end)
  prove line_at(text, at) == text[at..line.next - 1]
  if line.has_inner_return { fail Problem.inner_return }
  whole: ProofOnly<List<u8>> = proof_only(line_at(text, at))
  match line.kind {
    :paragraph | :blank => {
      proof item_is_packed(@segment.records.text(), @segment.starts, @messages(), whole)
      if line.kind is :paragraph and start < end {
        add_line(edit @segment.records, text, start, end, margin)
      }

      @note_line(whole)
    }
    :message => if at < limit { @add_message(text, start, end, whole) } else { return none }
    :references => @add_references(text, start, end, whole)
    :sent => @add_sent(text, start, end, whole)
    :attachment => @add_attachment(text, start, end, whole)
    :unknown => fail Problem.unknown_line
  }

  line.next
}

// Adds the usual paragraphs from line `next` on, which are most of a case, and moves past them.
inline fn add_paragraphs(
  edit out: Buffer,
  window: [u8],
  ends: [LineEnd],
  edit next: Size,
  edit at: Offset,
) {
  require window.size == window_room
  proved require are_line_ends(window, ends)
    and next <= ends.size
    and at == line_start(ends, next)
    and out.fits()
  claim old next <= next <= ends.size and at == line_start(ends, next)
  claim are_paragraphs(lines_of(window, ends)[old next..next])
  claim out.fits()
    and out.text() == (old out).text() + packed_items(lines_of(window, ends)[old next..next])

  spec all = lines_of(window, ends)
  edit bytes = out.bytes[..]
  var size = Int(out.size)
  while next < ends.size {
    invariant old next <= next <= ends.size and at == line_start(ends, next)

    Value { start, end } = lines.usual_paragraph(window, at, ends[next]) else break
    prove packed_item(all[next]) == window[start..end] + ['\n']
    wide.copy_over(window[start..], edit bytes[size..], end - start, margin)
    size += end - start
    bytes[size] = '\n'
    size += 1
    at = ends[next] + 1
    next += 1
  }

  out.size = size
}

// Adds the lines that end at `ends`. Returns false if it came to a message at or after `limit`.
inline fn Parser.add_window(edit self, window: [u8], ends: [LineEnd], limit: Int) -> Bool {
  require window.size == window_room
  proved require @is_packed() and are_line_ends(window, ends)
  proved require every line in lines_of(window, ends) { not has_inner_return(line) }
  proved require ends.size > 0 and @can_start(lines_of(window, ends)[0])
  claim @has_stopped(
    old self,
    lines_of(window, ends),
    if succeeds {
      if result { :at_end } else { :at_message }
    } else {
      :at_problem
    },
  )

  spec all = lines_of(window, ends)
  first_line = @segment.line_count
  var at: Offset = 0, next: Size = 0
  loop {
    invariant next <= ends.size and at == line_start(ends, next)
    invariant @has_read(old self, all[..next]) and (next == 0 or @messages().size > 0)

    spec first = next
    spec written = @segment.records.text()
    add_paragraphs(edit @segment.records, window, ends, edit next, edit at)
    prove next == first or @messages().size > 0 by {
      prove next == first or all[first..next][0] == all[first]
    }

    proof paragraphs_are_packed(written, @segment.starts, @segment.lines, all[first..next])
    @segment.lines = proof_only(@segment.lines + all[first..next])
    prove @has_read(old self, all[..next]) and (next == 0 or @messages().size > 0)

    // The other lines are tried in their usual order, which is far easier to predict than one
    // choice among them all.
    before = next
    if next < ends.size and ends[next] == at {
      prove all[next].size == 0
      proof empty_line_is_blank(all[next])
      proof item_is_packed(@segment.records.text(), @segment.starts, @messages(), all[next])
      @note_line(proof_only(all[next]))
      (at, next) = (at + 1, next + 1)
    }

    prove @has_read(old self, all[..next]) and (next == 0 or @messages().size > 0)
    @segment.line_count = first_line + next
    if next < ends.size and at < limit and lines.usual_message(window, at, ends[next]) is some(id) {
      @add_message(window, id.start, id.end, proof_only(all[next]))
      (at, next) = (ends[next] + 1, next + 1)
      @segment.line_count += 1
    }

    prove @has_read(old self, all[..next]) and (next == 0 or @messages().size > 0)
    if next >= ends.size { return true }
    if lines.usual_references(window, at, ends[next]) is some(ids) {
      @add_references(window, ids.start, ids.end, proof_only(all[next]))
      (at, next) = (ends[next] + 1, next + 1)
    }

    prove @has_read(old self, all[..next]) and (next == 0 or @messages().size > 0)
    if next > before { continue }
    prove has_line_at(window, at) and line_at(window, at) == all[next]
    if lines.usual_attachment(window, at, ends[next]) is some(file) {
      @add_attachment(window, file.start, file.end, proof_only(all[next]))
    } else if @add_any_line(window, at, limit) is none {
      return false
    }

    (at, next) = (ends[next] + 1, next + 1)
  }
}

spec type Stop = at_end | at_message | at_problem

// Whether, since `before`, it has read and counted these lines in turn, up to where it says it
// stopped. So no line is skipped, and one is only refused if it isn't allowed.
spec fn Parser.has_stopped(self, before: Parser, all: [[u8]], stop: Stop) -> Bool {
  count = @segment.lines.size - before.segment.lines.size
  0 <= count <= all.size
    and @segment.lines == before.segment.lines + all[..count]
    and @segment.line_count == before.segment.line_count + count
    and match stop {
      :at_end => @is_packed() and count == all.size and (count == 0 or @messages().size > 0)
      :at_message => @is_packed() and count < all.size and is_message(all[count])
      :at_problem => count < all.size and not is_allowed(@messages(), all[count])
    }
}

// Adds the lines from `start` to `size`. Returns false if it came to a message at or after `limit`.
simd fn Parser.add_lines(edit self, text: [u8], start: Size, size: Size, limit: Int) -> Bool {
  proved require @is_packed()
    and start <= size <= text.size
    and (start == size or text[size - 1] == '\n')
  proved require start == size or @can_start(line_at(text, start))
  claim @has_stopped(
    old self,
    lines_in(text[start..size]),
    if succeeds {
      if result { :at_end } else { :at_message }
    } else {
      :at_problem
    },
  )

  @segment.records.make_room(size)
  @segment.references.make_room(size + 1)
  var at = start, plain_until = start, ends: LineEnds = [0; window_size + 4]
  spec all = lines_in(text[start..size])
  spec var done = 0
  while at < size {
    invariant start <= at <= size
      and 0 <= done <= all.size
      and all[done..] == lines_in(text[at..size])
    invariant @has_read(old self, all[..done])
      and @segment.line_count == old @segment.line_count + done
    invariant (done == 0 and at == start) or @messages().size > 0

    // The quick readers don't look inside a line, so they only get a window whose carriage returns
    // all end lines.
    (window, used) = (text[at..][..window_room], min(size - at, window_size))
    if at >= plain_until and lines.has_lone_return(window, used) { plain_until = at + used }
    count = if at < plain_until { 0 } else { lines.find_line_ends(window, used, edit ends) }
    proof first_line_is_split(text, at, size)
    prove all[done] == line_at(text, at)
    if count == 0 {
      at = @add_any_line(text, at, limit) else return false
      @segment.line_count += 1
      spec done += 1
    } else {
      proof window_is_split(text, at, size, ends[..count])
      proof returns_end_lines(window, used, ends[..count])
      prove every taken in 0..=count {
        all[..done + taken] == all[..done] + lines_of(window, ends[..count])[..taken]
      }

      prove all[done..done + count] == lines_of(window, ends[..count])
      if not @add_window(window, ends[..count], limit - at) { return false }
      at += ends[count - 1] + 1
      spec done += count
    }
  }

  true
}

// Returns where the first message starts, or else `size`. What comes before it belongs to an
// earlier segment, unless this is the first.
fn Parser.skip_to_message(edit self, text: [u8], start: Size, size: Size, is_first: Bool) -> Size {
  proved require start <= size <= text.size and (start == size or text[size - 1] == '\n')
  claim if succeeds {
    start <= result <= size and (result == size or is_message(line_at(text, result)))
  }

  var at = start
  while at < size {
    line = read_line(text, at)
    if line.kind is :message { return at }
    if is_first {
      if line.has_inner_return { fail Problem.inner_return }
      if line.kind is :unknown { fail Problem.unknown_line }
      if line.kind is not :blank { fail Problem.outside_message }
      @segment.line_count += 1
    }

    at = line.next
  }

  size
}

// Fills the start of `chunk` with whole lines from `offset` on, and returns their size, which is 0
// at the end of the input. It fails if all that's left is part of a line.
fn read_lines<E>(
  offset: Int,
  edit chunk: List<u8>,
  read_at: fn(Int, edit [u8]) -> Int fails E,
) -> Size {
  claim if succeeds {
    result <= chunk.size and (result == 0 or chunk[result - 1] == '\n')
  }

  loop {
    room = chunk.size - window_room
    size = read_at(offset, edit chunk[..room])
    if chunk[..size].find_last('\n') is some(last) { return last + 1 }
    if size < room {
      rest = read_line(chunk[..size], 0)
      if rest.has_inner_return { fail Problem.inner_return }
      if rest.kind is not :blank { fail Problem.cut_short }
      return 0
    }

    chunk.grow_by(room, 0)
  }
}

// A segment has the messages whose first lines start from `start` to `end` in its input. Only the
// first segment of a case can have a byte-order mark, or lines that are in no message.
pub data Span { start: Size, end: Size, is_first: Bool }

// Returns where the span's first line starts, or none if it's all inside an earlier line.
fn first_line<E>(span: Span, edit chunk: [u8], read_at: fn(Int, edit [u8]) -> Int fails E) -> Int? {
  if span.start == 0 {
    var head = [u8(0); 3]
    has_mark = span.is_first and read_at(0, edit head) == head.size and head == byte_order_mark
    return if has_mark { head.size } else { 0 }
  }

  var offset = span.start - 1
  while offset < span.end {
    size = read_at(offset, edit chunk)
    if chunk[..size].find('\n') is some(at) { return offset + at + 1 }
    if size == 0 { break }
    offset += size
  }

  none
}

fn Parser.finish(take self) -> Segment {
  proved require @segment.problem is not none or @is_packed()

  var parser = take self
  spec is_packed = parser.is_packed()
  parser.end_message()
  if not parser.hashes.is_empty() {
    proof if is_packed {
      run_is_ended(
        parser.segment.runs,
        Run { count: parser.hashes.size, references_start: parser.run_start },
        references_of(parser.messages()),
      )
    }

    parser.end_run()
  }

  Segment { packed: take parser.segment }
}

// `read_at` fills a slice from an offset, unless the input ends first, and returns how much it
// read.
pub fn Segment.new<E>(
  span: Span,
  tuning: Tuning,
  read_at: fn(Int, edit [u8]) -> Int fails E,
) -> Segment {
  span_size = span.end - span.start
  var chunk = List.filled(min(tuning.chunk_bytes, span_size + 1) + window_room, u8(0))
  var parser = Parser {
    tuning,
    segment: Packed {
      hash_mask: tuning.hash_mask,
      records: Buffer(span_size + 2 * chunk.size),
      references: Buffer(span_size / 2),
    },
  }

  prove parser.is_packed()
  var offset = first_line(span, edit chunk, read_at) else return parser.finish()

  // No other span would find a line that starts right after a byte-order mark.
  end = if span.is_first { max(span.end, offset + 1) } else { span.end }
  while offset < end or span.is_first or not parser.segment.starts.is_empty() {
    invariant parser.is_packed() and parser.segment.problem is none

    prove parser.segment.starts.size == parser.messages().size
    has_more = {
      size = read_lines(offset, edit chunk, read_at)
      start = if parser.segment.starts.is_empty() {
        parser.skip_to_message(chunk, 0, size, span.is_first)
      } else {
        0
      }

      limit = end - offset
      offset += size
      size > 0 and parser.add_lines(chunk, start, size, limit)
    } catch Problem(problem) {
      parser.segment.problem = problem
      false
    }

    if not has_more { break }
  }

  parser.finish()
}
