// A case's messages, in input order, packed into segments that were parsed side by side.
import parallel
import ./bodies { Body, lines_in }
import ./buffer { Buffer }
import ./id_table { Batch }
import ./segment { Run, Segment, Span }
import ./tuning { Tuning }
import ./wide

pub data BadInput { message: Text }

// A message or a placeholder. The messages are numbered first, in input order, and then the
// placeholders, in the order that they were needed.
pub type Node = u32
pub const no_node: Node = u32.max_value()

// Where a record is. A segment's records all start in its first 4 GB.
data Address { segment: u32, offset: u32 }

// `bytes` goes on past `size`, for at least a margin.
pub data Record { bytes: [u8], size: Size }

pub spec fn Record.text(self) -> [u8] { @bytes.first_items(@size) }

// A record's first line is its identifier, and the others are its paragraphs and attachments.
pub spec fn id_in(text: [u8]) -> [u8] { text[..text.find_or_end('\n')] }

pub spec fn items_in(text: [u8]) -> List<List<u8>> {
  if text.find('\n') is some(end) { lines_in(text[end + 1..]) } else { [] }
}

pub inline fn Record.id(self) -> [u8] { @bytes[..wide.find_near(@bytes, 0, byte => byte == '\n')] }

pub inline fn Record.body(self) -> Body {
  claim result.item_list() == items_in(@text())
  claim result.size <= @size <= @bytes.size and @bytes[..@size - result.size] == id_in(@text())

  id_size = @id().size
  prove if id_size < @size { @text().find('\n') == id_size }
  Body { bytes: @bytes[id_size..], size: @size - id_size }
}

pub type Collection {
  pub readonly message_count: Size,
  firsts: List<Int>,  // the first message in each of `segments`, and then the count
  segments: List<Segment>,
  records: List<Buffer>,  // those of each segment, and then the placeholders'
  addresses: List<Address>,
}

// Joins the segments of an input, or fails with its first bad line.
pub fn Collection.new(take segments: List<Segment>) -> Collection {
  var firsts: List<Int> = [0], records = List<Buffer>(), line_count = 0
  for k in 0..segments.size {
    line_count += segments[k].line_count
    if segments[k].problem is some(problem) {
      fail BadInput { message: "line {line_count + 1}: {problem.explanation}" }
    }

    firsts.push(firsts[k] + segments[k].starts.size)
    records.push(replace(edit segments[k].records, Buffer(0)))
  }

  var addresses = List.filled(firsts[segments.size], Address { segment: 0, offset: 0 })
  parallel.parts(edit addresses, firsts, (k, edit part) => {
    for i, offset in segments[k].starts { part[i] = Address { segment: u32(k), offset } }
  })

  for edit segment in segments { segment.starts = [] }
  Collection { message_count: addresses.size, firsts, segments, records, addresses }
}

// Each placeholder gets a record with no items.
pub fn Collection.add_placeholders(edit self, ids: [[u8]], tuning: Tuning) {
  @records.push(Buffer(0))
  for id in ids {
    if @records[@records.size - 1].size >= tuning.most_span_bytes { @records.push(Buffer(0)) }
    last = @records.size - 1
    @addresses.push(Address { segment: u32(last), offset: u32(@records[last].size) })
    @records[last].add(id)
    @records[last].add("\n")
  }
}

// These are only needed to find the parents, so the caller takes them, and their memory is then
// freed.
pub fn Collection.take_id_batches(edit self) -> List<Batch> {
  var batches = List<Batch>()
  for edit segment in @segments { batches.append(segment.ids.take()) }
  batches
}

pub fn Collection.take_references(edit self) -> List<Buffer> {
  List.filled_by(@segments.size, k => replace(edit @segments[k].references, Buffer(0)))
}

// Returns every run in order, with the number of its segment.
pub fn Collection.runs(self) -> List<(Int, Run)> {
  var runs = List<(Int, Run)>()
  for k, segment in @segments {
    for run in segment.runs { runs.push((k, run)) }
  }

  runs
}

pub inline fn Collection.prefetch_address(self, node: Node) { @addresses.prefetch(node) }

// A record ends where the next one starts.
pub inline fn Collection.prefetch_bounds(self, node: Node) {
  @addresses.prefetch(node)
  @addresses.prefetch(Int(node) + 1)
}

// Returns the bytes from the start of a node's record to the end of its segment.
pub inline fn Collection.bytes_from(self, node: Node) -> [u8] {
  Address { segment, offset } = @addresses[node]
  @records[segment].bytes[offset..]
}

pub fn Collection.id(self, node: Node) -> [u8] {
  bytes = @bytes_from(node)
  bytes[..bytes.find_or_end('\n')]
}

// Returns whether a node's record starts with just this identifier.
pub inline fn Collection.has_id(self, node: Node, id: [u8]) -> Bool {
  bytes = @bytes_from(node)
  id.size < bytes.size and bytes[id.size] == '\n' and bytes[..id.size] == id
}

// A node's record, or nothing if there's no such node.
pub spec fn Collection.text_of(self, node: Int) -> [u8] {
  address = @addresses.get(node) else return []
  buffer = @records.get(address.segment) else return []
  end = if @addresses.get(node + 1) is some(next) and next.segment == address.segment {
    Int(next.offset)
  } else {
    buffer.size
  }

  if address.offset <= end {
    buffer.bytes[min(address.offset, buffer.bytes.size)..].first_items(end - address.offset)
  } else {
    []
  }
}

pub spec fn Collection.ids(self) -> List<List<u8>> {
  range_list(0, @message_count).map(message => id_in(@text_of(message)))
}

// Whether one node has all of another's paragraphs and attachments, byte for byte.
pub spec fn Collection.covers(self, node: Node, other: Node) -> Bool {
  every item in items_in(@text_of(other)) { items_in(@text_of(node)).has(item) }
}

pub inline fn Collection.record(self, node: Node) -> Record {
  claim result.text() == @text_of(node)

  Address { segment, offset } = @addresses[node]
  end = if @addresses.get(node + 1) is some(next) and next.segment == segment {
    Int(next.offset)
  } else {
    @records[segment].size
  }

  Record { bytes: @records[segment].bytes[offset..], size: end - offset }
}

// Cuts an input into spans for `thread_count` threads. They shrink toward the end, so that there
// are few of them, and yet the threads finish together.
pub fn spans_of(size: Size, thread_count: Int, tuning: Tuning) -> List<Span> {
  var spans = List<Span>(), start = 0
  while start < size {
    share = max((size - start) / (2 * thread_count), tuning.least_span_bytes)
    end = min(start + min(share, tuning.most_span_bytes), size)
    spans.push(Span { start, end, is_first: start == 0 })
    start = end
  }

  spans
}

pub fn segment_in(input: [u8], span: Span, tuning: Tuning) -> Segment {
  Segment(span, tuning, (offset, edit into) => {
    part = input[min(offset, input.size)..].first_items(into.size)
    into[..part.size].copy_from(part)
    part.size
  })
}

// Parses a case that's already in memory.
pub fn Collection.of(input: [u8], tuning: Tuning) -> Collection {
  Collection(parallel.map(spans_of(input.size, 4, tuning), span => segment_in(input, span, tuning)))
}

// Lines are only counted when there's something to report.
pub fn Collection.line_of(self, message: Node) -> Int {
  k = Int(@addresses[message].segment)
  @segments[..k].sum(segment => segment.line_count)
    + @segments[k].lines_before(message - @firsts[k])
    + 1
}
