// Reads the single words that both formats are made of: counts, edges, units and times.
import time

import ../rules/bucket { Count }
import ../rules/counters { Seconds }
import ./snapshot { Stamp, Unit, Unreadable }

// This leaves room to add up millions of counts without overflow.
const max_count = 1_000_000_000_000

const separators = ascii_set(" \t,;|")

pub fn split_words(line: Str) -> List<Str> {
  line.split_in(separators).filter(it => not it.is_empty())
}

// Shows a word in a message, however long it is.
pub fn quoted(word: Str) -> Text {
  if word.char_count() > 24 { "“{word.first_chars(24)}…”" } else { "“{word}”" }
}

// Prometheus writes counts as floats, such as 12.0 or 1.2e+06.
pub fn read_count(word: Str) -> Count {
  number = word.to_float() else F64.nan()
  if number < 0.0 {
    fail Unreadable { message: "{quoted(word)} is negative, which a count can't be." }
  }

  if not number.is_finite() or number != number.floor() {
    fail Unreadable { message: "{quoted(word)} isn't a whole number." }
  }

  number.to_int(0, max_count)
    else fail Unreadable { message: "{quoted(word)} is over a trillion, which is too many." }
}

pub fn read_unit(word: Str) -> Unit? {
  match word.lower_ascii()[..] {
    "ns" | "nanos" | "nanoseconds" => :nanoseconds
    "us" | "µs" | "μs" | "micros" | "microseconds" => :microseconds
    "ms" | "millis" | "milliseconds" => :milliseconds
    "s" | "sec" | "secs" | "seconds" => :seconds
    else => none
  }
}

pub fn is_infinity(word: Str) -> Bool {
  word.trim_prefix("+").lower_ascii()[..] is "inf" | "infinity" | "∞"
}

// A length of time, such as 250 or 0.25s.
pub data Amount { number: F64, unit: Unit? }

pub fn read_amount(word: Str) -> Amount? {
  digits = word[..(try word.bytes.find_last_where(byte => byte.is_digit())) + 1]
  number = try digits.to_float()
  if not number.is_finite() or number < 0.0 { return none }
  suffix = word[digits.size..].trim()
  Amount { number, unit: if suffix.is_empty() { none } else { try read_unit(suffix) } }
}

// Reads the time that `words` begin with, and says how many of them it took up.
pub fn read_stamp(words: [Str]) -> (Stamp, Size)? {
  first = try words.first()
  if read_clock(first) is some(seconds) { return (:clock(seconds), 1) }
  if read_dated(first) is some(seconds) { return (:dated(seconds), 1) }
  (:dated(try read_dated("{first}T{try words.get(1)}")), 2)
}

fn read_clock(word: Str) -> Seconds? {
  parts =
    word.split(':').list().map(part => if part.size > 2 { none } else { part.parse_digits(10) })
  clock = match parts {
    [some(hour), some(minute)] => try time.TimeOfDay.of(hour, minute, 0)
    [some(hour), some(minute), some(second)] => try time.TimeOfDay.of(hour, minute, second)
    else => return none
  }

  clock.ms_since_midnight() / 1000
}

// A date with no zone is in UTC.
fn read_dated(word: Str) -> Seconds? {
  if time.parse(word) is some(moment) { return moment.seconds() }
  (date, clock) = word.trim_suffix("Z").cut('T')
  (try time.Date.parse(date)).start_of_day().seconds() + (try read_clock(try clock))
}

// Prometheus counts milliseconds since 1970, and OpenMetrics seconds.
pub fn read_unix_time(word: Str) -> Stamp? {
  number = try word.to_float()
  seconds = if number >= 1e11 { number / 1000.0 } else { number }
  :dated(try seconds.floor().to_int(0, time.max_millis / 1000))
}
