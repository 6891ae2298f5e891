// A list of bytes that's longer than what's been written to it. Writes need no test for room, and
// may spill past their end, so that most are a single vector copy.
import ./wide { margin }

pub data Buffer { bytes: List<u8>, size: Size = 0 }

// Room that's never written to costs no memory, if there's a lot of it.
pub fn Buffer.new(room: Size) -> Buffer { Buffer { bytes: List.filled(room, 0) } }

pub fn Buffer.written(self) -> [u8] { @bytes[..@size] }

// What has been written. The other modules may set `size`, so a claim has to say that it fits.
pub spec fn Buffer.text(self) -> [u8] { @bytes.first_items(@size) }
pub spec fn Buffer.fits(self) -> Bool { @size <= @bytes.size }

// Call this first, with the most that the next writes can add.
pub inline fn Buffer.make_room(edit self, more: Size) {
  claim @fits() and @size == old @size and if (old self).fits() { @text() == (old self).text() }

  if @size + more + margin > @bytes.size { @bytes.grow_to(@size + more + margin + @size / 8, 0) }
}

// Gives up the spare room, apart from a margin.
pub fn Buffer.shrink(edit self) {
  claim @fits() == (old self).fits() and @text() == (old self).text()

  @bytes = copy @bytes.first_items(@size + margin)
}

pub inline fn Buffer.add_byte(edit self, byte: u8) {
  claim @fits() and @text() == (old self).text() + [byte]

  @bytes[@size] = byte
  @size += 1
}

// Adds the first `size` bytes of a slice that has up to `step` more.
pub inline fn Buffer.add_start(edit self, from: [u8], size: Int, step: Size) {
  claim if size >= 0 {
    size <= from.size and @fits() and @text() == (old self).text() + from[..size]
  }

  wide.copy_over(from, edit @bytes[@size..], size, step)
  @size += size
}

// Adds any slice, and makes room for it and a margin.
pub fn Buffer.add(edit self, from: [u8]) {
  claim @fits() and if (old self).fits() { @text() == (old self).text() + from }

  @make_room(from.size)
  @bytes[@size..][..from.size].copy_from(from)
  @size += from.size
}

test "it holds what was added, as it grows and shrinks" (pieces: List<List<u8>>) {
  var buffer = Buffer(0)
  for piece in pieces {
    buffer.add(piece)
    buffer.make_room(piece.size + 1)
    buffer.add_start(concat([piece, [u8(1); 32]]), piece.size, 32)
    buffer.add_byte(7)
  }

  buffer.shrink()
  expect buffer.written() == pieces.flat_map(piece => concat([piece, piece, [u8(7)]]))
}
