// Finds where a saved value ends, without holding it in memory.
//
// No length is saved for a block or a catalog, but each part of one starts with a head that says
// how much follows it (`stet doc BYTES.binary`). This knows the kinds of part that those two have.

const piece_size = 65_536
const max_head_size = 18  // A table's head is two numbers, of up to 9 bytes each.

// In the order of their codes. A map or a set is saved as a list.
type Kind = natural | negative | text | list | record | table | case | other

// A byte with a kind and a number, and any further bytes that the number needs.
data Tag { kind: Kind, number: u64, size: Size }

// How many bytes a value has of its own, and how many values inside it come next.
data Part { size: Int, inner_values: Size = 0 }

// Returns true if just one value lies between these offsets of a file. `read` gives so many bytes
// from an offset. Nothing is read beyond the piece in which the value ends.
pub fn is_one_value<E>(start: Size, end: Size, read: fn(Int, Int) -> List<u8> fails E) -> Bool {
  var at: Int = start, values_left = 1
  var piece = List<u8>(), piece_end: Int = start
  while 0 < values_left <= end - at {
    if piece_end < min(at + max_head_size, end) {
      piece = read(at, min(piece_size, end - at))
      piece_end = at + piece.size

      // No sound file has such a run, and a hole would pass for any number of integers.
      if piece.size == piece_size and piece.all(byte => byte == 0) { return false }
    }

    part = read_part(piece.last_items(piece_end - at)) else return false
    at += part.size
    values_left += part.inner_values - 1
  }

  values_left == 0 and at == end
}

fn read_part(input: [u8]) -> Part? {
  tag = try read_tag(input)
  if tag.kind is :natural | :negative { return Part { size: tag.size } }

  // A field's name takes two bytes, and the records in a table share their names.
  count = try Size.of(tag.number)
  match tag.kind {
    :text => Part { size: tag.size + count }
    :list => Part { size: tag.size, inner_values: count }
    :record => Part { size: tag.size + 2 * count, inner_values: count }
    :table => {
      second = try read_tag(input[tag.size..])
      fields = try Size.of(second.number)
      cells = try Size.of(try count.checked_mul(fields))
      Part { size: tag.size + second.size + 2 * fields, inner_values: cells }
    }
    else => none
  }
}

fn read_tag(input: [u8]) -> Tag? {
  first = Int(try input.first())
  (kind, low_bits) = (Kind.all[first >> 5], first & 31)
  if low_bits < 24 { return Tag { kind, number: u64(low_bits), size: 1 } }

  // 24 to 31 mean that the number follows in 1 to 8 bytes, least significant first.
  digits = try input.slice(1, 1 + low_bits - 23)
  var number: u64 = 0
  for digit in reverse digits { number = (number << 8) | digit }
  Tag { kind, number, size: 1 + digits.size }
}
