import sim

const parts: List<Text> = [
  "text",
  "message",
  "references",
  "attachment",
  ">",
  ">".repeat(31),
  " ",
  " ",
  " ",
  "\t",
  "\r",
  "\u{c}",
  "\u{b}",
  "\u{1}",
  "a",
  "é",
  "word ".repeat(12),
  "x".repeat(130),
]

fn reads_the_same(line: Str) -> Bool {
  text = concat(["\n{line}\n", "text ".repeat(30)])
  plain = read_line(text, 1)
  var quick = read_usual_line(text, 1, 1 + line.size)
  _ = if_usual_paragraph(text, 1, 1 + line.size, (value_start, value_end) => {
    quick = Line { kind: :paragraph, value_start, value_end, next: 2 + line.size }
  })

  quick == plain
}

test "every line feed in a window is found, and none after it" {
  size = each(0, 1, 63, 64, 65, window_size - 1, window_size)
  spacing = each(1, 2, 16, 21, 64, 5000)
  text = List.filled_by(window_size, at => if (at + 1) % spacing == 0 { u8('\n') } else { 'a' })
  var ends: LineEnds = [0; window_size + 4]
  count = find_line_ends(text, size, edit ends)
  expect ends[..count].map(at => Int(at)) == text[..size].find_all_bytes("\n")
}

test "the quick reader agrees with the plain one on every line of three parts" {
  for first in parts {
    for second in parts {
      for third in parts { expect reads_the_same(first + second + third) }
    }
  }
}

test "the quick reader agrees with the plain one on longer lines" (count: u8) {
  line = List.filled_by(count % 9, _ => sim.one_of(parts)).join("")
  expect reads_the_same(line)
  for word in parts[..6] { expect reads_the_same("{word} {line}") }
}
