// Reads the figures back out of a sentence, exactly, and without the page's own readers.

// `scale` is a power of ten that leaves no fraction.
fn scaled(number: Str, scale: Int) -> Int {
  (whole, rest) = number.cut('.')
  fraction = (rest else "").pad_end(scale.ilog10(), fill: '0')
  "{whole}{fraction}".to_int() else panic("{number} isn't a number")
}

table nanos_in(symbol: Str) -> Int {
  "ns" => 1
  "µs" => 1_000
  "ms" => 1_000_000
  else => 1_000_000_000
}

// In nanoseconds. A time is a number and a unit, joined by a space that doesn't break.
pub fn times_in(text: Str) -> List<Int> {
  text.split(' ').list().filter_map(word => {
    (number, symbol) = word.cut_text("\u{a0}")
    scaled(number, nanos_in(try symbol))
  })
}

// In thousandths of a percent.
pub fn percents_in(text: Str) -> List<Int> {
  text.split(' ').list().filter_map(word => scaled(try word.strip_suffix("%"), 1000))
}
