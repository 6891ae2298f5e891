// Searches and copies that take many bytes at a step, and so touch some past the ones that matter.
// A slice that's passed here has to go on for `margin` more. They're for use in a `simd fn`.
import masks

pub const margin = 128

// Returns a bit for each of the 64 bytes from `at`.
pub inline fn mask64(text: [u8], at: Int, is_wanted: fn(u8) -> Bool) -> u64 {
  bytes = text[at..][..64]
  masks.bitmask_x64(k => is_wanted(bytes[k]))
}

// Returns the first wanted position from `start` on, which has to exist, and should be near.
pub inline fn find_near(text: [u8], start: Int, is_wanted: fn(u8) -> Bool) -> Int {
  claim start <= result < text.size and is_wanted(text[result])
  claim every at in start..result { not is_wanted(text[at]) }

  var at = start
  loop {
    invariant at >= start and every i in start..at { not is_wanted(text[i]) }

    found = mask64(text, at, is_wanted)
    if found != 0 { return at + masks.first_set_bit(found) }
    at += 64
  }
}

// The same, for a distance that's often over 64. A branch on that would be hard to predict.
pub inline fn find_far(text: [u8], start: Int, is_wanted: fn(u8) -> Bool) -> Int {
  claim start <= result < text.size and is_wanted(text[result])
  claim every at in start..result { not is_wanted(text[at]) }

  var at = start
  loop {
    invariant at >= start and every i in start..at { not is_wanted(text[i]) }

    bytes = text[at..][..128]
    near = masks.first_set_bit(mask64(bytes, 0, is_wanted))
    far = masks.first_set_bit(mask64(bytes, 64, is_wanted))
    distance = near + (far & -(near >> 6))
    prove distance == if near < 64 { near } else { 64 + far }
    if distance < 128 { return at + distance }
    at += 128
  }
}

// Returns how many bytes two slices start with in common, up to `limit`.
pub inline fn common_size(first: [u8], second: [u8], limit: Int) -> Int {
  claim min(limit, 0) <= result <= limit
  claim every i in 0..result { first[i] == second[i] }
  claim result == limit or first[result] != second[result]

  var at = 0
  loop {
    (left, right) = (first[at..][..64], second[at..][..64])
    same = masks.first_set_bit(masks.bitmask_x64(k => left[k] != right[k]))
    if same < 64 or at + 64 >= limit { return min(at + same, limit) }
    at += 64
  }
}

// Copies at least `size` bytes, `step` at a time.
pub inline fn copy_over(from: [u8], edit to: [u8], size: Int, step: Size) {
  claim size <= from.size and size <= to.size and every i in 0..size { to[i] == from[i] }

  to[..step].copy_from(from[..step])
  var at = step
  loop {
    if at >= size { return }
    to[at..][..step].copy_from(from[at..][..step])
    at += step
  }
}

test "they agree with plain loops at every distance" {
  for size in 0..300 {
    text =
      List.filled_by(size + 1 + margin, at => if at >= size { u8(0) } else { u8(1 + at % 255) })
    expect find_near(text, 0, byte => byte == 0) == size
    expect find_far(text, 0, byte => byte == 0) == size

    var copied = List.filled(size + margin, u8(0))
    copy_over(text, edit copied, size, 128)
    expect copied[..size] == text[..size]

    copied[size] = 1
    expect common_size(text, copied, size + 50) == size
    expect common_size(text, copied, size / 2) == size / 2
  }
}
