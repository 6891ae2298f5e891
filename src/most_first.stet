// Sorts the reading list, so that the messages that cover the most come first.
import ./bodies { lines_in }
import ./case_file { joined, joined_lines_split }
import ./cover { Judged, listed_rows }
import ./layout { Row }

// How many of the rows before `end` are skipped for row `cover`, and aren't word-for-word copies.
pub spec fn covered_count(
  rows: [Row],
  judged: Judged,
  is_word_for_word: [Bool],
  cover: Int,
  end: Int,
) -> Int {
  range_list(0, min(end, rows.size)).count(
    at => at != cover
      and (judged.covers.get(at) is some(own) and own == cover)
      and is_word_for_word.get(rows[at].node) == false
  )
}

// Returns how many rows each listed one covers, in the order of the list. Word-for-word copies
// don't add to that.
pub fn count_covered(rows: [Row], judged: Judged, is_word_for_word: [Bool]) -> List<u32> {
  claim result.size == listed_rows(rows, judged, rows.size).size
  claim every k, cover in listed_rows(rows, judged, rows.size) {
    result[k] == covered_count(rows, judged, is_word_for_word, cover, rows.size)
  }

  var tallies = List.filled(rows.size, u32(0))
  for at, row in rows {
    invariant tallies.size == rows.size and every cover, tally in tallies {
      tally == covered_count(rows, judged, is_word_for_word, cover, at)
    }

    cover = judged.covers[at]
    if cover != at and not is_word_for_word[row.node] { tallies[cover] += 1 }
  }

  var counts = List<u32>()
  for at, row in rows {
    invariant counts == listed_rows(rows, judged, at).map(cover => tallies.get(cover) else 0)

    if judged.covers[at] == at and not judged.is_missing(row) { counts.push(tallies[at]) }
  }

  counts
}

// Returns the counts' positions, from the highest count to the lowest, and otherwise in order.
fn highest_first(counts: [u32]) -> List<Int> {
  claim is_permutation(result, range_list(0, counts.size))
  claim every at in result { 0 <= at < counts.size }
  claim every later, at in result {
    every earlier in result[..later] {
      counts[earlier] > counts[at] or (counts[earlier] == counts[at] and earlier < at)
    }
  }

  var order = List.filled_by(counts.size, at => Int(at))
  order.sort_by_int(at => -Int(counts[at]))
  order
}

// Sorts a list that has a line for each count.
pub fn sort_lines(list: [u8], counts: [u32]) -> List<u8> {
  claim result == joined(highest_first(counts).map(at => list.line_list().get(at) else []))

  // Rule 13: no line is lost, doubled or changed.
  claim is_permutation(lines_in(result), list.line_list())

  names = list.lines()
  if names.size != counts.size { panic("each listed message has one line and one count") }

  order = highest_first(counts)
  var sorted = List<u8>()
  sorted.reserve(list.size)
  for k, at in order {
    invariant sorted == joined(order[..k].map(done => names.get(done) else []))

    sorted.extend(names[at])
    sorted.push('\n')
  }

  spec lines = order.map(at => names.get(at) else [])
  proof permutation_map(order, range_list(0, counts.size), at => names.get(at) else [])
  prove range_list(0, counts.size).map(at => names.get(at) else []) == names
  proof joined_lines_split(lines)
  sorted
}
