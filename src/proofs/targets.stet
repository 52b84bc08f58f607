// How targets are laid out in their bytes, and why they read back as they were added.
part of targets

spec fn number_end(bytes: [u8], at: Int) -> Int {
  opaque

  claim at < result <= at + word_size

  at + 1 + (bytes.get(at) else 0) % 8
}

// The bytes from `start` to `end`, or none of them if they aren't all there.
spec fn part_of(bytes: [u8], start: Int, end: Int) -> [u8] {
  if 0 <= start <= end <= bytes.size { bytes[start..end] } else { [] }
}

spec fn number_at(bytes: [u8], at: Int) -> Int {
  opaque

  claim result >= 0

  little_endian(part_of(bytes, at, number_end(bytes, at))) / 8
}

// Whether two lists of bytes are the same up to `end`.
spec fn agree(bytes: [u8], other: [u8], end: Int) -> Bool {
  end <= min(bytes.size, other.size) and every at in 0..end { bytes[at] == other[at] }
}

proof fn part_is_kept(bytes: [u8], other: [u8], start: Int, end: Int) {
  require agree(bytes, other, end)
  claim part_of(other, start, end) == part_of(bytes, start, end)
}

proof fn number_is_kept(bytes: [u8], other: [u8], at: Int) {
  require agree(bytes, other, number_end(bytes, at))
  claim number_end(other, at) == number_end(bytes, at)
    and number_at(other, at) == number_at(bytes, at)
}

// A number is the low bytes of the word that starts where it does.
proof fn number_in_word(bytes: [u8], at: Int) {
  require 0 <= at <= bytes.size - word_size

  spec word = bytes.load_le64(at)
  spec extra = Int(word & 7)
  claim number_end(bytes, at) == at + extra + 1
  claim number_at(bytes, at) == (word & (u64.max_value() >> (56 - 8 * extra))) >> 3

  loads_64(bytes, at)
  prove little_endian(bytes[at..at + extra + 1])
      == word & (u64.max_value() >> (56 - 8 * extra)) by {
    cases extra
  }
}

spec fn entry_at(bytes: [u8], id: Int) -> Entry {
  opaque

  size_at = number_end(bytes, id)
  name_at = number_end(bytes, size_at)
  bearing_at = name_at + number_at(bytes, size_at)
  exposure_at = number_end(bytes, bearing_at + 4)
  span_at = number_end(bytes, exposure_at)
  period_at = number_end(bytes, span_at)
  Entry {
    name: part_of(bytes, name_at, bearing_at),
    bearing: little_endian(part_of(bytes, bearing_at, bearing_at + 4)),
    tolerance: number_at(bytes, bearing_at + 4),
    exposure: number_at(bytes, exposure_at),
    opens: number_at(bytes, id) / 2,
    span: number_at(bytes, span_at),
    period: number_at(bytes, period_at),
    is_must: number_at(bytes, id) % 2 == 1,
    end: number_end(bytes, period_at),
  }
}

proof fn entry_is_kept(bytes: [u8], other: [u8], id: Int) {
  require agree(bytes, other, entry_at(bytes, id).end)
  claim entry_at(other, id) == entry_at(bytes, id)

  size_at = number_end(bytes, id)
  name_at = number_end(bytes, size_at)
  bearing_at = name_at + number_at(bytes, size_at)
  exposure_at = number_end(bytes, bearing_at + 4)
  span_at = number_end(bytes, exposure_at)
  period_at = number_end(bytes, span_at)

  // The entry is kept because its parts are.
  number_is_kept(bytes, other, id)
  number_is_kept(bytes, other, size_at)
  part_is_kept(bytes, other, name_at, bearing_at)
  number_is_kept(bytes, other, span_at)
  number_is_kept(bytes, other, period_at)
}

// Whether a number is written from `at` to `end`, whatever is later written after it.
spec fn has_number(bytes: [u8], at: Int, number: Int, end: Int) -> Bool {
  end <= bytes.size and number_at(bytes, at) == number and number_end(bytes, at) == end
}
