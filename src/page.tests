import ./quantities { clock_text, thousandths_text }

fn written(fill: fn(edit [u8], edit Size)) -> Text {
  var page = Page.new(), text = ""
  page.write(40, fill)
  page.flush(bytes => text.add(bytes.utf8_lossy()))
  text
}

type Width = Int where 0 <= it <= word_size

test "a number is written as it would be in a string" (size: Number, width: Width) {
  number = each(-1, 1) * size
  expect written((edit line, edit at) => put_number(edit line, edit at, number, width))
    == "{number}".pad_start(width)
  expect written((edit line, edit at) => put_thousandths(edit line, edit at, size))
    == thousandths_text(size)
}

test "every half of a number has the right digits" {
  for half in 0..1000 {
    expect (digits_of(half * 1001) | zeros).le_bytes()[..6] == half.zero_pad(3).repeat(2).bytes
  }
}

test "a time is written as it would be in a string" (time: Ticks, width: Width) {
  expect written((edit line, edit at) => put_clock(edit line, edit at, time, width))
    == clock_text(time).pad_start(width + 9)
}
