// Sorts the reading list, so that the messages that cover the most come first.
import ./cover { Judged }
import ./layout { Row }

// Returns how many rows each listed one covers, in the order of the list. Only the case's first
// `counted` messages add to that.
pub fn count_covered(rows: [Row], judged: Judged, counted: Size) -> List<u32> {
  var tallies = List.filled(rows.size, u32(0))
  for at, row in rows {
    cover = judged.covers[at]
    if cover != at and row.node < counted { tallies[cover] += 1 }
  }

  var counts = List<u32>()
  for at, row in rows {
    if judged.covers[at] == at and not judged.is_missing(row) { counts.push(tallies[at]) }
  }

  counts
}

// Returns a list's lines from the highest count to the lowest, and otherwise in their order.
pub fn sort_lines(list: [u8], counts: [u32]) -> List<u8> {
  names = list.lines()
  var order = List.filled_by(names.size, at => Int(at))
  order.sort_by_int(at => -Int(counts[at]))

  var sorted = List<u8>()
  sorted.reserve(list.size)
  for at in order {
    sorted.extend(names[at])
    sorted.push('\n')
  }

  sorted
}
