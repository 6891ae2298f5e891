// A case's messages, in input order, packed into segments that were parsed side by side.
import parallel
import ./bodies { Body }
import ./lines { is_blank }
import ./segment { Segment, Span }
import ./tuning { Tuning }

pub data BadInput { message: Text }

// `firsts` has the number of each segment's first message, and then the count.
pub type Collection { segments: List<Segment> = [], firsts: List<Int> = [0], line_count: Int = 0 }

pub fn Collection.new() -> Collection { Collection {} }

pub fn Collection.count(self) -> Int { @firsts[@segments.size] }

// Adds the next segment, or fails with its bad line.
pub fn Collection.add(edit self, take segment: Segment) {
  @line_count += segment.line_count
  if segment.problem is some(problem) {
    fail BadInput { message: "line {@line_count + 1}: {problem.explanation}" }
  }

  @firsts.push(@count() + segment.starts.size)
  @segments.push(segment)
}

// Cuts an input into spans for `thread_count` threads. They shrink toward the end, so that there
// are few of them, and yet the threads finish together.
pub fn spans_of(size: Size, thread_count: Int, tuning: Tuning) -> List<Span> {
  var spans = List<Span>(), start = 0
  while start < size {
    share = max((size - start) / (2 * thread_count), tuning.least_span_bytes)
    end = min(start + min(share, tuning.most_span_bytes), size)
    spans.push(Span { start, end, is_first: start == 0 })
    start = end
  }

  spans
}

pub fn segment_in(input: [u8], span: Span, tuning: Tuning) -> Segment {
  Segment(span, tuning, (offset, edit into) => {
    part = input[min(offset, input.size)..].first_items(into.size)
    into[..part.size].copy_from(part)
    part.size
  })
}

// Parses a case that's already in memory.
pub fn Collection.of(input: [u8], tuning: Tuning) -> Collection {
  var collection = Collection()
  segments = parallel.map(spans_of(input.size, 4, tuning), span => segment_in(input, span, tuning))
  for segment in take segments { collection.add(segment) }
  collection
}

// Lines are only counted when there's something to report.
pub fn Collection.line_of(self, message: Int) -> Int {
  k = @firsts.partition_point(first => first <= message) - 1
  @segments[..k].sum(segment => segment.line_count)
    + @segments[k].lines_before(message - @firsts[k])
    + 1
}

pub data Message {
  id: [u8],
  references: [u8],  // identifiers with blanks between them, oldest first
  body: Body,
}

pub fn Collection.messages(self) -> List<Message> {
  parallel
    .map(@segments, segment => {
      var references = segment.references.bytes[..]
      List.filled_by(segment.starts.size, position => {
        record = segment.record(position)
        id_size = record.find_or_end('\n')
        own = references[..references.find_or_end('\n')]
        references = references[own.size + 1..]
        Message {
          id: record[..id_size],
          references: own,
          body: Body {
            bytes: segment.records.bytes[segment.starts[position] + id_size..],
            size: record.size - id_size,
          },
        }
      })
    })
    .flatten()
}

// Splits a message's references into the earlier ones and the last, which is empty if there's none.
pub inline fn split_last_reference(references: [u8]) -> ([u8], [u8]) {
  var start = references.size
  while start > 0 and not is_blank(references[start - 1]) { start -= 1 }
  (references[..start].trim_end(), references[start..])
}
