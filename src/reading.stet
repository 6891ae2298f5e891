// Reads a case from a file or a pipe, and parses it on all cores as it comes.
import cores
import io
import ./collection { Collection, segment_in, spans_of }
import ./lines { read_line }
import ./segment { Segment, Span }
import ./tuning { Tuning }

fn read_file(file: io.File, tuning: Tuning) -> Collection {
  claim if succeeds { result.can_be_linked() }

  // A small file isn't worth the threads, and some, as in /proc, don't report their true size.
  if file.size() <= tuning.least_span_bytes { return Collection.of(file.read_all(), tuning) }

  segments = file.fail_if_changed(() => {
    cores.map(spans_of(file.size(), cores.count(), tuning), span => {
      Segment(span, tuning, (offset, edit into) => file.read_at(offset, edit into))
    })
  }) catch io.Error { reason: :changed, .. } {
    return Collection.of(file.read_all(), tuning)
  }

  Collection(segments)
}

// Input that has to be read in order. `pending` starts with a message, unless it starts the case.
type Stream { reader: io.Reader, pending: List<u8> = [], is_first: Bool = true }

data Piece { bytes: List<u8>, is_first: Bool }

// Returns where the last whole message line starts, unless that's the first line.
fn last_message(text: [u8]) -> Int? {
  var end = try text.find_last('\n')
  while text[..end].find_last('\n') is some(before) {
    if read_line(text, before + 1).kind is :message { return before + 1 }
    end = before
  }

  none
}

// Returns about `size` bytes of whole messages, or none at the end of the input.
fn Stream.next(edit self, size: Size) -> Piece? {
  var wanted = size
  @pending.reserve(size)
  while @reader.next() is some(chunk) {
    @pending.extend(chunk)
    if @pending.size < wanted { continue }
    if last_message(@pending) is some(start) { return @take_piece(start) }
    wanted = 2 * @pending.size
  }

  if @pending.is_empty() { none } else { @take_piece(@pending.size) }
}

fn Stream.take_piece(edit self, size: Int) -> Piece {
  rest = @pending.split_off(size)
  Piece { bytes: replace(edit @pending, rest), is_first: replace(edit @is_first, false) }
}

// A piece is usually one span, but a huge message can leave it too long for that.
fn Piece.segments(self, tuning: Tuning) -> List<Segment> {
  List.filled_by(@bytes.size.ceil_div(tuning.most_span_bytes), k => {
    start = k * tuning.most_span_bytes
    end = min(start + tuning.most_span_bytes, @bytes.size)
    var segment = segment_in(@bytes, Span { start, end, is_first: @is_first and k == 0 }, tuning)
    segment.shrink()
    segment
  })
}

fn read_stream(take reader: io.Reader, tuning: Tuning) -> Collection {
  claim if succeeds { result.can_be_linked() }

  (segments, _) = cores.fold_stream(
    Stream { reader },
    (edit stream) => stream.next(tuning.least_span_bytes),
    :in_order,
    List<Segment>(),
    (take piece) => piece.segments(tuning),
    (edit collected, take more) => collected.append(more),
  )

  Collection(segments)
}

// Reads standard input if there's no path.
pub fn read_case(path: Path?, tuning: Tuning) -> Collection {
  claim if succeeds { result.can_be_linked() }

  if path is some(named) {
    if io.stat(named)?.kind is some(:file) { return read_file(io.open(named), tuning) }
  } else if io.open_stdin() is some(file) {
    return read_file(file, tuning)
  }

  read_stream(io.reader_or_stdin(path), tuning)
}
