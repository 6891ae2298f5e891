// A case's messages, in input order, packed into segments that were parsed side by side.
import parallel
import ./bodies { Body, lines_in }
import ./buffer { Buffer }
import ./case_file { Message, joined, messages_in }
import ./counting
import ./id_table { Batch, hashes_in }
import ./segment { Packed, Run, Segment, Span, hashes_of, count_in, references_of }
import ./tuning { Tuning }
import ./wide

part proofs/collection

pub data BadInput { message: Text }

// A message or a placeholder. The messages are numbered first, in input order, and then the
// placeholders, in the order that they were needed.
pub type Node = u32
pub const no_node: Node = u32.max_value()

// Where a record is. A segment's records all start in its first 4 GB.
data Address { segment: u32, offset: u32 }

// `bytes` goes on past `size`, for at least a margin.
pub data Record { bytes: [u8], size: Size }

pub spec fn Record.text(self) -> [u8] { @bytes.first_items(@size) }

// A record's first line is its identifier, and the others are its paragraphs and attachments.
pub spec fn id_in(text: [u8]) -> [u8] { text[..text.find_or_end('\n')] }

pub spec fn items_in(text: [u8]) -> List<List<u8>> {
  if text.find('\n') is some(end) { lines_in(text[end + 1..]) } else { [] }
}

pub inline fn Record.id(self) -> [u8] { @bytes[..wide.find_near(@bytes, 0, byte => byte == '\n')] }

pub inline fn Record.body(self) -> Body {
  claim result.item_list() == items_in(@text())
  claim result.size <= @size <= @bytes.size and @bytes[..@size - result.size] == id_in(@text())

  id_size = @id().size
  Body { bytes: @bytes[id_size..], size: @size - id_size }
}

pub type Collection {
  pub readonly message_count: Size,
  firsts: List<Int>,  // the first message in each of `segments`, and then the count
  segments: List<Packed>,
  records: List<Buffer>,  // those of each segment, and then the placeholders'
  addresses: List<Address>,
  pub readonly messages: ProofOnly<List<Message>>,  // for each node
}
  // A node's record has just its identifier, paragraphs and attachments, each with a line feed.
  claim are_stored(@messages, @addresses, @records)
  claim @message_count <= @messages.size

pub spec fn Collection.id_of(self, node: Int) -> [u8] { @messages.get(node)?.id else [] }

pub spec fn Collection.items_of(self, node: Int) -> List<List<u8>> {
  @messages.get(node)?.items else []
}

// Whether one node has all of another's paragraphs and attachments, byte for byte.
pub spec fn Collection.covers(self, node: Int, other: Int) -> Bool {
  every item in @items_of(other) { @items_of(node).has(item) }
}

// Whether it still has what's needed to find the parents.
pub spec fn Collection.can_be_linked(self) -> Bool {
  @message_count == @messages.size
    and @messages == messages_of(@segments)
    and (every message in @messages { message.is_well_formed() })
    and every segment in @segments { segment.has_ids() and segment.has_references() }
}

pub spec fn messages_of(segments: [Packed]) -> List<Message> {
  segments.flat_map(segment => messages_in(segment.lines))
}

// Joins the segments of an input, or fails with its first bad line.
pub fn Collection.new(take parsed: List<Segment>) -> Collection {
  claim fails == any segment in old parsed { segment.packed.problem is not none }
  claim if succeeds {
    result.messages == messages_of((old parsed).map(segment => segment.packed))
      and result.can_be_linked()
  }

  spec whole = parsed.map(segment => segment.packed)
  var segments = List<Packed>()
  for k, segment in take parsed {
    invariant segments == whole[..k]

    segments.push(segment.unwrap())
  }

  var firsts: List<Int> = [0], records = List<Buffer>(), line_count = 0
  for k in 0..segments.size {
    invariant segments.size == whole.size and firsts.size == k + 1 and records.size == k
    invariant every done in 0..=k { firsts[done] == messages_of(whole[..done]).size }

    invariant every left in k..whole.size { segments[left] == whole[left] }

    line_count += segments[k].line_count
    if segments[k].problem is some(problem) {
      fail BadInput { message: "line {line_count + 1}: {problem.explanation}" }
    }

    proof segment_is_in_place(whole, k)
    firsts.push(firsts[k] + segments[k].starts.size)
    records.push(replace(edit segments[k].records, Buffer(0)))
  }

  prove every k in 0..whole.size { firsts[k + 1] == firsts[k] + whole[k].starts.size }

  prove every later in 0..firsts.size {
    every k in 0..later { firsts[k] <= firsts[later] }
  }

  var addresses = List.filled(firsts[segments.size], Address { segment: 0, offset: 0 })
  parallel.parts(edit addresses, firsts, (k, edit part) => {
    for i, offset in segments[k].starts { part[i] = Address { segment: u32(k), offset } }
  })

  proof segments_are_stored(whole, firsts, addresses, records)
  for edit segment in segments { segment.starts = [] }

  proof all_are_well_formed(whole)
  proof flat_map_same(
    segments,
    segment => messages_in(segment.lines),
    whole,
    segment => messages_in(segment.lines),
  )
  Collection {
    message_count: addresses.size,
    firsts,
    segments,
    records,
    addresses,
    messages: proof_only(messages_of(whole)),
  }
}

pub spec fn placeholder(id: [u8]) -> Message {
  Message { id, references: none, sent: none, items: [] }
}

// Each placeholder gets a record with no items.
pub fn Collection.add_placeholders(edit self, ids: [[u8]], tuning: Tuning) {
  proved require every id in ids { not id.has('\n') }
  claim @messages == old @messages + ids.map(id => placeholder(id))

  @records.push(Buffer(0))
  for id in ids {
    if @records[@records.size - 1].size >= tuning.most_span_bytes { @records.push(Buffer(0)) }
    spec before = self
    last = @records.size - 1
    @addresses.push(Address { segment: u32(last), offset: u32(@records[last].size) })
    @records[last].add(id)
    @records[last].add("\n")
    proof record_is_added(
      before.messages,
      before.addresses,
      before.records,
      placeholder(id),
      @addresses[@addresses.size - 1],
      @records[last],
    )
    @messages = proof_only(@messages + [placeholder(id)])
  }
}

pub spec fn Collection.reference_buffers(self) -> List<Buffer> {
  @segments.map(segment => segment.references)
}

pub spec fn messages_in_runs(runs: [(Int, Run)]) -> Int { runs.sum(((_, run)) => run.count) }

// Whether a run's buffer has its lines of references, which start with line `first`.
pub spec fn is_run_of(
  segment: Int,
  run: Run,
  first: Int,
  buffers: [Buffer],
  references: [[u8]],
) -> Bool {
  buffer = buffers.get(segment) else return false
  0 <= first <= references.size - run.count
    and run.references_start <= buffer.bytes.size
    and joined(references[first..first + run.count])
      .is_prefix_of(buffer.bytes[run.references_start..])
}

pub spec fn are_runs_of(runs: [(Int, Run)], buffers: [Buffer], references: [[u8]]) -> Bool {
  every k, (segment, run) in runs {
    is_run_of(segment, run, messages_in_runs(runs[..k]), buffers, references)
  }
}

pub fn Collection.is_hashed_by(self, tuning: Tuning) -> Bool {
  @segments.all(segment => segment.hash_mask == tuning.hash_mask)
}

// These are only needed to find the parents, so the caller takes them, and their memory is then
// freed.
pub fn Collection.take_id_batches(edit self, tuning: Tuning) -> List<Batch> {
  require @is_hashed_by(tuning)
  claim if (old self).can_be_linked() {
    hashes_in(result) == hashes_of(@messages, tuning.hash_mask)
  }

  claim @reference_buffers() == (old self).reference_buffers()

  proof if @can_be_linked() { hashes_are_joined(@segments, tuning.hash_mask) }
  var batches = List<Batch>()
  for k in 0..@segments.size {
    invariant batches == (old @segments)[..k].flat_map(segment => segment.ids)

    batches.append(@segments[k].ids.take())
  }

  batches
}

pub fn Collection.take_references(edit self) -> List<Buffer> {
  claim result == (old self).reference_buffers()

  var buffers = List<Buffer>()
  for k in 0..@segments.size {
    buffers.push(replace(edit @segments[k].references, Buffer(0)))
  }

  buffers
}

// Returns every run in order, with the number of its segment.
pub fn Collection.runs(self) -> List<(Int, Run)> {
  proved require @can_be_linked()
  claim are_runs_of(result, @reference_buffers(), references_of(@messages))
  claim messages_in_runs(result) == @message_count

  var runs = List<(Int, Run)>()
  for k, segment in @segments {
    invariant are_runs_of(runs, @reference_buffers(), references_of(@messages))
    invariant messages_in_runs(runs) == messages_of(@segments[..k]).size

    for at, run in segment.runs {
      invariant messages_in_runs(runs)
        == messages_of(@segments[..k]).size + count_in(segment.runs[..at])

      proof run_is_in_place(@segments, k, at)
      runs.push((k, run))
    }
  }

  runs
}

// Returns the messages that have a sent line, in order, and the text of each.
pub fn Collection.sent_lines(self) -> (List<Node>, List<[u8]>) {
  var messages = List<Node>()
  for k, segment in @segments {
    for position in segment.sent_messages { messages.push(Node(@firsts[k] + position)) }
  }

  (messages, parallel.map(@segments, segment => segment.sent_texts.lines()).flatten())
}

// Returns each message's references, as they were written, until they're taken.
pub fn Collection.reference_lines(self) -> List<[u8]> {
  parallel.map(@segments, segment => segment.references.written().lines()).flatten()
}

pub inline fn Collection.prefetch_address(self, node: Node) { @addresses.prefetch(node) }

// A record ends where the next one starts.
pub inline fn Collection.prefetch_bounds(self, node: Node) {
  @addresses.prefetch(node)
  @addresses.prefetch(Int(node) + 1)
}

// Returns the bytes from the start of a node's record to the end of its segment.
pub inline fn Collection.bytes_from(self, node: Node) -> [u8] {
  claim node < @messages.size
    and result.find('\n') == @id_of(node).size
    and result[..@id_of(node).size] == @id_of(node)

  Address { segment, offset } = @addresses[node]
  @records[segment].bytes[offset..]
}

pub fn Collection.id(self, node: Node) -> [u8] {
  claim result == @id_of(node)

  bytes = @bytes_from(node)
  bytes[..bytes.find_or_end('\n')]
}

// Returns whether a node's record starts with just this identifier.
pub inline fn Collection.has_id(self, node: Node, id: [u8]) -> Bool {
  claim node < @messages.size and (id.has('\n') or result == (@id_of(node) == id))

  bytes = @bytes_from(node)
  id.size < bytes.size and bytes[id.size] == '\n' and bytes[..id.size] == id
}

pub inline fn Collection.record(self, node: Node) -> Record {
  claim id_in(result.text()) == @id_of(node) and items_in(result.text()) == @items_of(node)

  Address { segment, offset } = @addresses[node]
  end = if @addresses.get(node + 1) is some(next) and next.segment == segment {
    Int(next.offset)
  } else {
    @records[segment].size
  }

  proof record_is_read(@messages, @addresses, @records, node)
  Record { bytes: @records[segment].bytes[offset..], size: end - offset }
}

// Cuts an input into spans for `thread_count` threads. They shrink toward the end, so that there
// are few of them, and yet the threads finish together.
pub fn spans_of(size: Size, thread_count: Int, tuning: Tuning) -> List<Span> {
  var spans = List<Span>(), start = 0
  while start < size {
    share = max((size - start) / (2 * thread_count), tuning.least_span_bytes)
    end = min(start + min(share, tuning.most_span_bytes), size)
    spans.push(Span { start, end, is_first: start == 0 })
    start = end
  }

  spans
}

pub fn segment_in(input: [u8], span: Span, tuning: Tuning) -> Segment {
  Segment(span, tuning, (offset, edit into) => {
    part = input[min(offset, input.size)..].first_items(into.size)
    into[..part.size].copy_from(part)
    part.size
  })
}

// Parses a case that's already in memory.
pub fn Collection.of(input: [u8], tuning: Tuning) -> Collection {
  claim if succeeds { result.can_be_linked() }

  Collection(parallel.map(spans_of(input.size, 4, tuning), span => segment_in(input, span, tuning)))
}

// Returns the number of each message's line. They're only worked out when some are to be shown.
pub fn Collection.message_lines(self) -> List<Int> {
  var numbers = List<Int>(), first_line = 1
  for segment in @segments {
    segment.add_message_lines(first_line, edit numbers)
    first_line += segment.line_count
  }

  numbers
}
