// Shows that the quick ways to find and read lines agree with the plain ones.
part of lines

// Whether the first `count` of `ends` are all the line feeds before `limit`.
spec fn are_ends_before(window: [u8], ends: [LineEnd], count: Int, limit: Int) -> Bool {
  0 <= count <= ends.size
    and are_line_ends(window, ends[..count])
    and line_start(ends, count) <= limit <= window.size
    and every i in line_start(ends, count)..limit { window[i] != '\n' }
}

// Whether `found` has a bit for each line feed from `next` on, in the block that starts at `at`.
spec fn are_ends_left(window: [u8], at: Int, found: u64, next: Int) -> Bool {
  0 <= at <= next <= at + 64 <= window.size and every k in 0..64 {
    has_bit(found, k) == (at + k >= next and window[at + k] == '\n')
  }
}

proof fn one_bit_is_cleared(mask: u64) {
  claim masks.clear_first_set_bit(mask).count_ones() == mask.count_ones() - Int(mask != 0)
}

proof fn line_ends_ascend(window: [u8], ends: [LineEnd]) {
  require are_line_ends(window, ends)
  claim every end in ends { end <= ends[ends.size - 1] }

  if ends.size > 1 { line_ends_ascend(window, ends[..ends.size - 1]) }
}

spec fn is_usual(window: [u8], start: Int, value_end: Int, end: Int) -> Bool {
  1 <= start < window.size
    and 1 <= value_end <= end < window.size
    and window[start - 1] == ' '
    and window[start] > ' '
    and window[value_end - 1] > ' '
    and (value_end == end or (value_end == end - 1 and window[value_end] == '\r'))
}

proof fn usual_line_is_read(window: [u8], at: Int, start: Int, value_end: Int, end: Int) {
  require is_line(window, at, end), is_usual(window, start, value_end, end), at < start - 1
  require every i in at..start - 1 { window[i] > ' ' }
  claim start < value_end
  claim word_in(window[at..end]) == window[at..start - 1]
  claim value_in(window[at..end]) == window[start..value_end]
}
