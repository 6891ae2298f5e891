import sim

const parts: List<Text> = [
  "text",
  "message",
  "references",
  "attachment",
  ">",
  ">".repeat(31),
  " ",
  " ",
  " ",
  "\t",
  "\r",
  "\u{c}",
  "\u{b}",
  "\u{1}",
  "a",
  "é",
  "word ".repeat(12),
  "x".repeat(130),
]

fn reads_the_same(line: Str) -> Bool {
  var window = concat(["\n{line}\n", "text ".repeat(1000)])
  window.truncate(window_room)
  plain = read_line(window, 1)
  end = LineEnd(1 + line.size)

  quick = [
    (Kind.paragraph, usual_paragraph(window, 1, end)),
    (Kind.message, usual_message(window, 1, end)),
    (Kind.references, usual_references(window, 1, end)),
    (Kind.attachment, usual_attachment(window, 1, end)),
  ]

  expected = Value { start: plain.value_start, end: plain.value_end }
  quick.all(((kind, value)) => value is none or (kind == plain.kind and value == expected))
}

test "every line feed in a window is found, and none after it" {
  size = each(0, 1, 63, 64, 65, window_size - 1, window_size)
  spacing = each(1, 2, 16, 21, 64, 5000)
  text = List.filled_by(window_room, at => if (at + 1) % spacing == 0 { u8('\n') } else { 'a' })
  var ends: LineEnds = [0; window_size + 4]
  count = find_line_ends(text, size, edit ends)
  expect ends[..count].map(at => Int(at)) == text[..size].find_all_bytes("\n")
}

test "the quick reader agrees with the plain one on every line of three parts" {
  for first in parts {
    for second in parts {
      for third in parts { expect reads_the_same(first + second + third) }
    }
  }
}

test "the quick reader agrees with the plain one on longer lines" (count: u8) {
  line = List.filled_by(count % 9, _ => sim.one_of(parts)).join("")
  expect reads_the_same(line)
  for word in parts[..6] { expect reads_the_same("{word} {line}") }
}
