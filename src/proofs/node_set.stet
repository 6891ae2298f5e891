// Ties a set's words to the list of its members.
part of node_set

spec fn is_set(words: [u64], node: Int) -> Bool {
  node >= 0 and has_bit(words.get(node / 64) else 0, node % 64)
}

spec fn bits_below(words: [u64], end: Int) -> List<Int> {
  claim result.strictly_sorted((a, b) => a < b)
  claim result.size <= max(end, 0)
  claim every node in result { 0 <= node < end and is_set(words, node) }
  claim every node in 0..end {
    if is_set(words, node) { result.has(node) }
  }

  decreases end

  if end <= 0 { return [] }
  bits_below(words, end - 1) + if is_set(words, end - 1) { [end - 1] } else { [] }
}

spec fn low_bits(word: u64, count: Int) -> u64 {
  if 0 <= count < 64 { word & ~(u64.max_value() <<% count) } else { word }
}

proof fn one_more_bit(word: u64, bit: Int) {
  require 0 <= bit < 64
  claim low_bits(word, bit + 1).count_ones()
      == low_bits(word, bit).count_ones() + Int(has_bit(word, bit)) by {
    cases bit
  }
}

proof fn bits_are_counted(words: [u64], k: Int, count: Int) {
  require 0 <= k < words.size, 0 <= count <= 64
  claim bits_below(words, 64 * k + count).size
    == bits_below(words, 64 * k).size + low_bits(words[k], count).count_ones()
  decreases count

  if count > 0 {
    bits_are_counted(words, k, count - 1)
    one_more_bit(words[k], count - 1)
  }
}

proof fn bit_is_at_its_rank(words: [u64], node: Int, end: Int) {
  require 0 <= node < end
  claim if is_set(words, node) {
    bits_below(words, end).get(bits_below(words, node).size) == node
  }

  decreases end

  if node + 1 < end { bit_is_at_its_rank(words, node, end - 1) }
}

proof fn skip_clear_bits(words: [u64], k: Int, start: Int, end: Int) {
  require 0 <= k < words.size,
    0 <= start <= end <= 64,
    every bit in start..end { not has_bit(words[k], bit) }
  claim bits_below(words, 64 * k + end) == bits_below(words, 64 * k + start)
  decreases end

  if start < end { skip_clear_bits(words, k, start, end - 1) }
}
