// A mission's targets, packed into about 20 bytes each, and their names.
import sorted/numbers
import ./angle { Angle }
import ./satellite { Shot }
import ./units { Ticks }

// `opens` and `closes` are its first window. With a period, that repeats until the run ends.
pub data Target { name: [u8], shot: Shot, opens: Ticks, closes: Ticks, period: Ticks? = none }
  where opens < closes and (period is none or period is some(ticks) and ticks >= closes - opens)

// Where a target's bytes start, so a target that's listed earlier has a smaller id.
pub type TargetId = Size

// A number is read and written as a whole word, so the last one is followed by spare bytes.
const word_size = 8

// Its lowest three bits say how many more bytes it takes, so reading it needs no branch.
inline fn put_number(edit bytes: [u8], edit at: Size, number: Size) {
  extra = (u64(number).bit_width() + 2) / 8
  bytes.store_le64(at, u64((number << 3) | extra))
  at += extra + 1
}

inline fn read_number(bytes: [u8], edit at: Size) -> Int {
  word = bytes.load_le64(at)
  extra = Int(word & 7)
  at += extra + 1
  Int((word & (u64.max_value() >> (56 - 8 * extra))) >> 3)
}

// The targets so far, in the order that they're listed.
pub type Builder {
  bytes: List<u8> = [],
  size: Size = 0,
  ids: List<Int> = [],
  last_opening: Ticks = 0,
  widest_name: Size = 0,
}

pub fn Builder.new() -> Builder { Builder {} }

pub fn Builder.add(edit self, target: Target) {
  Target { name, shot, opens, closes, period } = target
  @ids.push(@size)
  @last_opening = max(@last_opening, opens)
  if name.size > @widest_name { @widest_name = max(@widest_name, char_count(name)) }

  needed = @size + name.size + 8 * word_size
  if needed > @bytes.size { @bytes.grow_to(needed + 4096, 0) }
  var at = @size
  put_number(edit @bytes, edit at, opens)
  put_number(edit @bytes, edit at, name.size)
  @bytes[at..at + name.size].copy_from(name)
  at += name.size
  @bytes.store_le32(at, shot.bearing.steps)
  at += 4
  for number in [shot.tolerance, shot.exposure, closes - opens, period else 0] {
    put_number(edit @bytes, edit at, number)
  }

  @size = at
}

// The number of characters in UTF-8 text.
pub inline fn char_count(name: [u8]) -> Size { name.count(byte => (byte & 0xc0) != 0x80) }

pub type Targets {
  bytes: List<u8>,
  pub readonly widest_name: Size,  // in characters

  // Each target's first opening time and then its id, in one sorted number. If they don't both fit,
  // the time loses its last bits.
  keys: List<Int>,
  id_bits: Bits,
  lost_bits: Bits,
}

type Bits = Int where 0 <= it < 63

// Tests pass fewer `key_bits`, since it takes millions of targets to run out of them.
pub fn Builder.finish(take self, key_bits: Int = 63) -> Targets {
  id_bits = u64(@size).bit_width()
  lost_bits = max(u64(@last_opening).bit_width() + id_bits - key_bits, 0)
  Builder { bytes, ids, widest_name, .. } = take self
  var keys = ids
  for edit key in keys {
    var at: Size = key
    key |= (read_number(bytes, edit at) >> lost_bits) << id_bits
  }

  numbers.sort_ints(edit keys)
  Targets { bytes, widest_name, keys, id_bits, lost_bits }
}

pub fn Targets.of(targets: [Target]) -> Targets {
  var builder = Builder.new()
  for target in targets { builder.add(target) }
  builder.finish()
}

pub fn Targets.count(self) -> Size { @keys.size }

// Going by `rank`, the targets come in the order of `earliest_opening`.
pub inline fn Targets.id_at(self, rank: Size) -> TargetId { @keys[rank] & ((1 << @id_bits) - 1) }

// This is nearly always just when its first window opens, and is never later.
pub inline fn Targets.earliest_opening(self, rank: Size) -> Int {
  (@keys[rank] >> @id_bits) << @lost_bits
}

pub inline fn Targets.opens(self, id: TargetId) -> Ticks {
  var at = id
  read_number(@bytes, edit at)
}

pub inline fn Targets.name(self, id: TargetId) -> [u8] {
  var at = id
  _ = read_number(@bytes, edit at)
  size = read_number(@bytes, edit at)
  @bytes[at..at + size]
}

pub inline fn Targets.get(self, id: TargetId) -> Target {
  var at = id
  opens = read_number(@bytes, edit at)
  name_size = read_number(@bytes, edit at)
  name = @bytes[at..at + name_size]
  bearing = Angle { steps: @bytes.load_le32(at + name_size) }
  at += name_size + 4
  tolerance = read_number(@bytes, edit at)
  exposure = read_number(@bytes, edit at)
  closes = opens + read_number(@bytes, edit at)
  period = read_number(@bytes, edit at)
  Target {
    name,
    shot: Shot { bearing, tolerance, exposure },
    opens,
    closes,
    period: if period > 0 { period } else { none },
  }
}

// In the order that they're listed.
pub fn Targets.ids(self) -> List<TargetId> {
  List.filled_by(@count(), rank => @id_at(rank)).sorted()
}
