// Gathers lines of output. Numbers go straight into it, with no branch on their length.
import ./units { Ticks, ticks_per_second }

const full_size = 32 * 1024

// A number is written as a whole word, and what follows is then written over the rest.
const word_size = 8
const spaces: u64 = 0x2020_2020_2020_2020
const zeros: u64 = 0x3030_3030_3030_3030

pub type Number = Int where 0 <= it < 1_000_000

pub type Page { bytes: List<u8> = [], size: Size = 0 }

pub fn Page.new() -> Page { Page {} }

pub fn Page.is_full(self) -> Bool { @size >= full_size }

// Passes on what has been written, and starts again.
pub fn Page.flush<E>(edit self, add: fn([u8]) fails E) {
  add(@bytes[..@size])
  @size = 0
}

// Has `fill` write at most `most_bytes`, from the position that it's given, and move that along.
pub inline fn Page.write(edit self, most_bytes: Size, fill: fn(edit [u8], edit Size)) {
  needed = @size + most_bytes + word_size
  if needed > @bytes.size { @bytes.grow_to(needed, 0) }
  var at = @size
  fill(edit @bytes[..], edit at)
  @size = at
}

pub inline fn put(edit line: [u8], edit at: Size, text: [u8]) {
  line[at..at + text.size].copy_from(text)
  at += text.size
}

pub inline fn put_spaces(edit line: [u8], edit at: Size, count: Size) {
  require count <= 4 * word_size

  for word in 0..4 { line.store_le64(at + word * word_size, spaces) }
  at += count
}

// The digits of each number below 1,000, with the first one in the lowest byte.
const triples = triple_table()

fn triple_table() -> [u32; 1000] {
  var words = [u32(0); 1000]
  for n in 0..1000 {
    words[n] = u32((n / 100) | ((n / 10 % 10) << 8) | ((n % 10) << 16))
  }

  words
}

inline fn triple(number: Int) -> u64 { triples[number] & 0xff_ffff }

// A byte for each of six digits, with the first one lowest.
inline fn digits_of(number: Number) -> u64 { triple(number / 1000) | (triple(number % 1000) << 24) }

// Puts spaces and then a minus sign before the number, as they're needed to fill `width`.
pub inline fn put_number(edit line: [u8], edit at: Size, number: Int, width: Size = 0) {
  require width <= word_size

  digits = digits_of(number.abs())
  unused = (digits | (1 << 40)).trailing_zeros() / 8
  sign_size = Int(number < 0)
  if width > 0 {
    line.store_le64(at, spaces)
    at += max(width - (6 - unused) - sign_size, 0)
  }

  line[at] = '-'
  at += sign_size
  line.store_le64(at, (digits | zeros) >> (8 * unused))
  at += 6 - unused
}

// The same as `thousandths_text`.
pub inline fn put_thousandths(edit line: [u8], edit at: Size, number: Number) {
  digits = digits_of(number)
  unused = (digits | (1 << 16)).trailing_zeros() / 8
  line.store_le64(at, (digits | zeros) >> (8 * unused))
  at += 3 - unused
  line.store_le64(at, (((digits | zeros) >> 24) << 8) | '.')
  at += 4
}

// The same as `clock_text`, with spaces before it if its hours are narrower than `hours_width`.
pub inline fn put_clock(edit line: [u8], edit at: Size, time: Ticks, hours_width: Size = 0) {
  hour = 3600 * ticks_per_second
  put_number(edit line, edit at, time / hour, hours_width)

  seconds = time % hour / ticks_per_second
  hundredths = time % ticks_per_second * 100 / ticks_per_second
  spread = (triple(seconds / 60) >> 8)
    | ((triple(seconds % 60) >> 8) << 24)
    | ((triple(hundredths) >> 8) << 48)
  line[at] = ':'
  line.store_le64(at + 1, spread | "00:00.00".bytes.load_le64(0))
  at += 9
}
