// A mission's targets, packed into about 20 bytes each, and their names.
part proofs/targets

import sorted/numbers
import ./angle { Angle }
import ./satellite { Shot }
import ./units { Ticks }

// `opens` and `closes` are its first window. With a period, that repeats until the run ends.
pub data Target {
  name: [u8],
  shot: Shot,
  opens: Ticks,
  closes: Ticks,
  period: Ticks? = none,
  is_must: Bool = false,  // whether its windows are must-haves
} where opens < closes and (period is none or period is some(ticks) and ticks >= closes - opens)

// Where a target's bytes start, so a target that's listed earlier has a smaller id.
pub type TargetId = Size

// A target as it's packed, for claims. Its period is 0 if it has none, and `end` is where its bytes
// end.
pub spec data Entry {
  name: List<u8>,
  bearing: Int,
  tolerance: Int,
  exposure: Int,
  opens: Int,
  span: Int,
  period: Int,
  is_must: Bool,
  end: Int,
}

pub spec fn Entry.has_shot(self, shot: Shot) -> Bool {
  @bearing == shot.bearing.steps and @tolerance == shot.tolerance and @exposure == shot.exposure
}

pub spec fn Entry.describes(self, target: Target) -> Bool {
  @name == target.name
    and @has_shot(target.shot)
    and @opens == target.opens
    and @span == target.closes - target.opens
    and @period == (target.period else 0)
    and @is_must == target.is_must
}

// A number is read and written as a whole word, so the last one is followed by spare bytes.
const word_size = 8

// Its lowest three bits say how many more bytes it takes, so reading it needs no branch.
inline fn put_number(edit bytes: [u8], edit at: Size, number: Size) {
  claim bytes.size == (old bytes).size and agree(old bytes, bytes, old at)
  claim has_number(bytes, old at, number, at)

  extra = (u64(number).bit_width() + 2) / 8
  word = u64((number << 3) | extra)
  prove word & 7 == extra and (word & (u64.max_value() >> (56 - 8 * extra))) >> 3 == number

  bytes.store_le64(at, word)
  prove bytes.load_le64(at) == word
  at += extra + 1
}

inline fn read_number(bytes: [u8], edit at: Size) -> Int {
  claim has_number(bytes, old at, result, at)

  word = bytes.load_le64(at)
  proof number_in_word(bytes, at)
  extra = Int(word & 7)
  at += extra + 1
  Int((word & (u64.max_value() >> (56 - 8 * extra))) >> 3)
}

// A target's first number has its opening time, and in its lowest bit whether it's a must-have.
inline fn read_head(bytes: [u8], edit at: Size) -> (Int, Bool) {
  head = read_number(bytes, edit at)
  (head >> 1, (head & 1) == 1)
}

// The targets so far, in the order that they're listed.
pub type Builder {
  bytes: List<u8> = [],
  size: Size = 0,
  ids: List<Int> = [],
  last_opening: Ticks = 0,
  widest_name: Size = 0,
}
  claim @size <= @bytes.size
  claim every id in @ids {
    0 <= id < @size and entry_at(@bytes, id).end <= @size and @ids.count_of(id) == 1
  }

pub spec fn Builder.id_list(self) -> [Int] { @ids }
pub spec fn Builder.entry(self, id: Int) -> Entry { entry_at(@bytes, id) }

pub fn Builder.new() -> Builder { Builder {} }

// Writes a target at `at`, and moves that past it.
inline fn put_target(edit bytes: [u8], edit at: Size, target: Target) {
  claim bytes.size == (old bytes).size and agree(old bytes, bytes, old at)
  claim old at < at <= bytes.size
  claim entry_at(bytes, old at).describes(target) and entry_at(bytes, old at).end == at

  Target { name, shot, opens, closes, period, is_must } = target
  spec id = at
  put_number(edit bytes, edit at, 2 * opens + Int(is_must))
  spec (with_opens, size_at) = (bytes, at)
  put_number(edit bytes, edit at, name.size)
  spec (with_size, name_at) = (bytes, at)
  bytes[at..at + name.size].copy_from(name)
  at += name.size
  bytes.store_le32(at, shot.bearing.steps)
  proof loads_32(bytes, at)
  spec (with_bearing, bearing_at) = (bytes, at)
  at += 4
  put_number(edit bytes, edit at, shot.tolerance)
  spec (with_tolerance, exposure_at) = (bytes, at)
  put_number(edit bytes, edit at, shot.exposure)
  spec (with_exposure, span_at) = (bytes, at)
  put_number(edit bytes, edit at, closes - opens)
  spec with_span = bytes
  put_number(edit bytes, edit at, period else 0)
  proof {
    number_is_kept(with_span, bytes, span_at)
    number_is_kept(with_exposure, bytes, exposure_at)
    number_is_kept(with_tolerance, bytes, bearing_at + 4)
    prove agree(with_bearing, bytes, bearing_at + 4)
    number_is_kept(with_size, bytes, size_at)
    number_is_kept(with_opens, bytes, id)
  }
}

pub fn Builder.add(edit self, target: Target) {
  // It gets an id of its own, and the other targets stay as they were.
  claim @id_list() == (old self).id_list() + [old @size] and @entry(old @size).describes(target)
  claim every id in (old self).id_list() { @entry(id) == (old self).entry(id) }

  name = target.name
  @ids.push(@size)
  @last_opening = max(@last_opening, target.opens)
  if name.size > @widest_name { @widest_name = max(@widest_name, char_count(name)) }

  needed = @size + name.size + 8 * word_size
  if needed > @bytes.size { @bytes.grow_to(needed + 4096, 0) }
  var at = @size
  put_target(edit @bytes, edit at, target)
  prove every id in old @ids { entry_at(@bytes, id) == entry_at(old @bytes, id) } by {
    entry_is_kept(old @bytes, @bytes, id)
  }

  @size = at
}

// The number of characters in UTF-8 text.
pub inline fn char_count(name: [u8]) -> Size { name.count(byte => (byte & 0xc0) != 0x80) }

pub type Targets {
  bytes: List<u8>,
  pub readonly widest_name: Size,  // in characters

  // Each target's first opening time and then its id, in one sorted number. If they don't both fit,
  // the time loses its last bits. A must-have's is 0, since it's looked for however far off it is.
  keys: List<Int>,
  id_bits: Bits,
  lost_bits: Bits,
}
  // No two targets have the same id.
  claim every id in ids_in(@keys, @id_bits) { ids_in(@keys, @id_bits).count_of(id) == 1 }
  claim @keys.is_sorted()
  claim every key in @keys {
    if entry_at(@bytes, key.floor_mod(1 << @id_bits)).is_must { key < 1 << @id_bits }
  }

spec fn ids_in(keys: [Int], id_bits: Bits) -> [Int] { keys.map(key => key.floor_mod(1 << id_bits)) }

// The targets' ids, by rank.
pub spec fn Targets.id_list(self) -> [Int] { ids_in(@keys, @id_bits) }
pub spec fn Targets.entry(self, id: Int) -> Entry { entry_at(@bytes, id) }

// Whether every must-have comes before this rank.
pub spec fn Targets.has_musts_before(self, rank: Int) -> Bool {
  every later in max(rank, 0)..@id_list().size { not @entry(@id_list()[later]).is_must }
}

type Bits = Int where 0 <= it < 63

// Tests pass fewer `key_bits`, since it takes millions of targets to run out of them.
pub fn Builder.finish(take self, key_bits: Int = 63) -> Targets {
  claim is_permutation(result.id_list(), @id_list())
  claim every id in @id_list() { result.entry(id) == @entry(id) }

  id_bits = u64(@size).bit_width()
  lost_bits = max(u64(@last_opening).bit_width() + id_bits - key_bits, 0)
  spec listed = @ids
  Builder { bytes, ids, widest_name, .. } = take self
  var keys = ids
  for edit key in keys {
    var at: Size = key
    (opens, is_must) = read_head(bytes, edit at)
    if not is_must { key += (opens >> lost_bits) << id_bits }
  }

  spec unsorted = keys
  prove ids_in(keys, id_bits) == listed
  prove every index in 0..keys.size {
    if entry_at(bytes, listed[index]).is_must { keys[index] == listed[index] }
  }

  prove every index in 0..keys.size { keys[index].floor_mod(1 << id_bits) == listed[index] }
  prove every key in keys {
    if entry_at(bytes, key.floor_mod(1 << id_bits)).is_must { key < 1 << id_bits }
  }

  numbers.sort_ints(edit keys)
  prove is_permutation(ids_in(keys, id_bits), ids_in(unsorted, id_bits))
  Targets { bytes, widest_name, keys, id_bits, lost_bits }
}

pub fn Targets.of(targets: [Target]) -> Targets {
  var builder = Builder.new()
  for target in targets { builder.add(target) }
  builder.finish()
}

pub fn Targets.count(self) -> Size { @keys.size }

// Going by `rank`, the targets come in the order of `earliest_opening`.
pub inline fn Targets.id_at(self, rank: Size) -> TargetId {
  claim rank < @count() and result == @id_list()[rank]

  @keys[rank] & ((1 << @id_bits) - 1)
}

// This is never later than its first window opens. For an ordinary target it's nearly always just
// then, and for a must-have it's 0.
pub inline fn Targets.earliest_opening(self, rank: Size) -> Int {
  claim if result > 0 { @has_musts_before(rank) }

  (@keys[rank] >> @id_bits) << @lost_bits
}

// When its first window opens, and whether it's a must-have.
pub inline fn Targets.head(self, id: TargetId) -> (Int, Bool) {
  claim result.0 == @entry(id).opens and result.1 == @entry(id).is_must

  var at = id
  read_head(@bytes, edit at)
}

pub inline fn Targets.name(self, id: TargetId) -> [u8] {
  claim result == @entry(id).name

  var at = id
  _ = read_number(@bytes, edit at)
  size = read_number(@bytes, edit at)
  @bytes[at..at + size]
}

pub inline fn Targets.get(self, id: TargetId) -> Target {
  claim @entry(id).describes(result)

  proof unfold entry_at(@bytes, id)
  var at = id
  (opens, is_must) = read_head(@bytes, edit at)
  name_size = read_number(@bytes, edit at)
  name = @bytes[at..at + name_size]
  bearing = Angle { steps: @bytes.load_le32(at + name_size) }
  at += name_size + 4
  tolerance = read_number(@bytes, edit at)
  exposure = read_number(@bytes, edit at)
  closes = opens + read_number(@bytes, edit at)
  period = read_number(@bytes, edit at)
  Target {
    name,
    shot: Shot { bearing, tolerance, exposure },
    opens,
    closes,
    period: if period > 0 { period } else { none },
    is_must,
  }
}
