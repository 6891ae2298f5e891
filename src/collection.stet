// A case's messages, in input order, packed into segments that were parsed side by side.
import parallel
import ./buffer { Buffer }
import ./id_table { Batch }
import ./segment { Record, Segment, Span }
import ./tuning { Tuning }

pub data BadInput { message: Text }

// A message or a placeholder. The messages are numbered first, in input order, and then the
// placeholders, in the order that they were needed.
pub type Node = u32
pub const no_node: Node = u32.max_value()

// Finding a node's segment starts from a note of where each run of this many nodes begins.
const nodes_per_run = 1024

pub type Collection {
  pub readonly message_count: Size = 0,
  pub readonly firsts: List<Int> = [0],  // each segment's first node, and then the count
  segments: List<Segment> = [],
  run_segments: List<Int> = [],
  line_count: Int = 0,
}

pub fn Collection.new() -> Collection { Collection {} }

fn Collection.push(edit self, take segment: Segment) {
  end = @firsts[@segments.size] + segment.starts.size
  @run_segments.grow_to(end.ceil_div(nodes_per_run), @segments.size)
  @firsts.push(end)
  @segments.push(segment)
}

// Adds the next segment of the input, or fails with its bad line.
pub fn Collection.add(edit self, take segment: Segment) {
  @line_count += segment.line_count
  if segment.problem is some(problem) {
    fail BadInput { message: "line {@line_count + 1}: {problem.explanation}" }
  }

  @message_count += segment.starts.size
  @push(segment)
}

// Each placeholder gets a record with no items.
pub fn Collection.add_placeholders(edit self, ids: [[u8]], tuning: Tuning) {
  var rest = ids
  while not rest.is_empty() {
    segment = Segment.of_ids(rest, tuning.most_span_bytes)
    rest = rest[segment.starts.size..]
    @push(segment)
  }
}

// These are only needed to find the parents, so the caller takes them, and their memory is then
// freed.
pub fn Collection.take_id_batches(edit self) -> List<Batch> {
  List.filled_by(@segments.size, k => replace(edit @segments[k].ids, Batch([])))
}

pub fn Collection.take_references(edit self) -> List<Buffer> {
  List.filled_by(@segments.size, k => replace(edit @segments[k].references, Buffer(0)))
}

inline fn Collection.segment_of(self, node: Node) -> Int {
  var k = @run_segments[node / nodes_per_run]
  while @firsts[k + 1] <= node { k += 1 }
  k
}

pub inline fn Collection.prefetch_offset(self, node: Node) {
  k = @segment_of(node)
  @segments[k].starts.prefetch(node - @firsts[k])
}

// Returns the bytes from the start of a node's record to the end of its segment.
pub inline fn Collection.bytes_from(self, node: Node) -> [u8] {
  k = @segment_of(node)
  @segments[k].records.bytes[@segments[k].starts[node - @firsts[k]]..]
}

pub fn Collection.id(self, node: Node) -> [u8] {
  bytes = @bytes_from(node)
  bytes[..bytes.find_or_end('\n')]
}

pub inline fn Collection.record(self, node: Node) -> Record {
  k = @segment_of(node)
  @segments[k].record(node - @firsts[k])
}

// Cuts an input into spans for `thread_count` threads. They shrink toward the end, so that there
// are few of them, and yet the threads finish together.
pub fn spans_of(size: Size, thread_count: Int, tuning: Tuning) -> List<Span> {
  var spans = List<Span>(), start = 0
  while start < size {
    share = max((size - start) / (2 * thread_count), tuning.least_span_bytes)
    end = min(start + min(share, tuning.most_span_bytes), size)
    spans.push(Span { start, end, is_first: start == 0 })
    start = end
  }

  spans
}

pub fn segment_in(input: [u8], span: Span, tuning: Tuning) -> Segment {
  Segment(span, tuning, (offset, edit into) => {
    part = input[min(offset, input.size)..].first_items(into.size)
    into[..part.size].copy_from(part)
    part.size
  })
}

// Parses a case that's already in memory.
pub fn Collection.of(input: [u8], tuning: Tuning) -> Collection {
  var collection = Collection()
  segments = parallel.map(spans_of(input.size, 4, tuning), span => segment_in(input, span, tuning))
  for segment in take segments { collection.add(segment) }
  collection
}

// Lines are only counted when there's something to report.
pub fn Collection.line_of(self, message: Node) -> Int {
  k = @segment_of(message)
  @segments[..k].sum(segment => segment.line_count)
    + @segments[k].lines_before(message - @firsts[k])
    + 1
}
