// How times, shares and counts are written. A bound is only ever rounded outward.
import ./reading/snapshot { Unit }
import ./reading/words { read_amount }
import ./rules/bounds { Share, everyone }
import ./rules/bucket { Count, Nanos, Span, forever }

// Writes every digit, in the largest unit that leaves a whole part.
pub fn exact_time(time: Nanos) -> Text {
  if time == 0 { return "0" }
  if time == forever { return "∞" }
  unit = Unit.all.last_where(it => it.nanos <= time) else Unit.nanoseconds
  "{decimal(time, unit.nanos)}\u{a0}{unit.symbol}"
}

pub fn short_time(time: Nanos) -> Text { exact_time(shortened(time, :half_up)) }

pub fn time_at_least(time: Nanos) -> Text { exact_time(shortened(time, :floor)) }

// A real time never becomes `forever`.
fn shortened(time: Nanos, rounding: Round) -> Nanos {
  if time == forever { forever } else { min(to_digits(time, 4, rounding), forever - 1) }
}

// A range as it's shown. It takes in all of the exact one, and at most a thousandth more at each
// end.
pub fn outward(range: Span) -> Span {
  claim result.low <= range.low and range.high <= result.high
  claim (range.low - result.low) * 1000 <= range.low
  claim (result.high - range.high) * 1000 <= range.high
  claim result.is_open_ended() == range.is_open_ended()

  Span { low: shortened(range.low, :floor), high: shortened(range.high, :ceiling) }
}

// Keeps the first `digits` digits.
pub fn to_digits(time: Nanos, digits: Int, rounding: Round) -> Int {
  if time == 0 { return 0 }
  step = 10.pow(max(time.ilog10() + 1 - digits, 0))
  (time.mul_div(1, step, rounding) else never) * step
}

// `number` divided by `scale`, which is a power of ten.
pub fn decimal(number: Int, scale: Int) -> Text {
  if number % scale == 0 { return "{number / scale}" }
  "{number / scale}.{(number % scale).zero_pad(scale.ilog10())}".without_trailing_zeros()
}

pub fn bucket_text(span: Span) -> Text {
  span_text(span, short_time(span.low), short_time(span.high))
}

pub fn range_text(range: Span) -> Text {
  shown = outward(range)
  span_text(shown, exact_time(shown.low), exact_time(shown.high))
}

fn span_text(span: Span, low: Str, high: Str) -> Text {
  if span.is_open_ended() {
    return if span.low == 0 { "any time" } else { "over {low}" }
  }

  if span.low == 0 { "up to {high}" } else { "{low} – {high}" }
}

pub fn share_number(share: Share) -> Text { decimal(share, 1000) }

pub fn share_text(share: Share) -> Text { "{share_number(share)}%" }

pub fn percent(part: Count, whole: Count, rounding: Round) -> Text {
  "{decimal(rounded_share(part, whole, rounding), 1000)}%"
}

// In thousandths of a percent. It has two decimals, or three where it's close to 100%.
fn rounded_share(part: Count, whole: Count, rounding: Round) -> Int {
  claim if 0 < whole and part <= whole {
    spec error = result * whole - part * everyone
    (rounding != :floor or -10 * whole < error <= 0)
      and (rounding != :ceiling or 0 <= error < 10 * whole)
  }

  thousandths = part.mul_div(everyone, whole, rounding) else return 0
  if thousandths > 99_900 { return thousandths }
  (thousandths.mul_div(1, 10, rounding) else never) * 10
}

pub fn percent_range(least: Count, most: Count, whole: Count) -> Text {
  if least == most { return percent(least, whole, :floor) }
  "{percent(least, whole, :floor)} to {percent(most, whole, :ceiling)}"
}

pub fn uploads(count: Count) -> Text {
  "{count.with_commas()} {if count == 1 { "upload" } else { "uploads" }}"
}

// Reads a percentage, with up to three decimals.
pub fn read_share(typed: Str) -> Share? {
  thousandths = (try typed.trim().trim_suffix("%").trim().to_float()) * 1000.0
  if not thousandths.is_near(thousandths.round(), 1e-6) { return none }
  Share.of(try thousandths.round().to_int())
}

// Reads a time, which needs its unit.
pub fn read_time(typed: Str) -> Nanos? {
  amount = try read_amount(typed.replace("\u{a0}", " ").trim())
  (amount.number * F64((try amount.unit).nanos)).round()
    .to_int(1, forever - 1)
    .map(time => Nanos(time))
}
