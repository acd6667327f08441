// How times, shares and counts are written. A bound is only ever rounded outward.
import ./reading/snapshot { Unit }
import ./reading/words { read_amount }
import ./rules/bounds { Share, everyone }
import ./rules/bucket { Count, Nanos, Span, forever }

// Writes every digit, in the largest unit that leaves a whole part.
pub fn exact_time(time: Nanos) -> Text {
  if time == 0 { return "0" }
  if time == forever { return "∞" }
  unit = Unit.all.last_where(it => it.nanos <= time) else Unit.nanoseconds
  "{decimal(time, unit.nanos)}\u{a0}{unit.symbol}"
}

pub fn short_time(time: Nanos, rounding: Round = :half_up) -> Text {
  if time == forever { return exact_time(time) }
  exact_time(min(to_digits(time, 4, rounding), forever - 1))
}

// Keeps the first `digits` digits.
pub fn to_digits(time: Nanos, digits: Int, rounding: Round) -> Int {
  if time == 0 { return 0 }
  step = 10.pow(max(time.ilog10() + 1 - digits, 0))
  (time.mul_div(1, step, rounding) else never) * step
}

// `number` divided by `scale`, which is a power of ten.
pub fn decimal(number: Int, scale: Int) -> Text {
  if number % scale == 0 { return "{number / scale}" }
  "{number / scale}.{(number % scale).zero_pad(scale.ilog10())}".without_trailing_zeros()
}

pub fn bucket_text(span: Span) -> Text {
  span_text(span, short_time(span.low), short_time(span.high))
}

pub fn range_text(span: Span) -> Text {
  span_text(span, short_time(span.low, :floor), short_time(span.high, :ceiling))
}

fn span_text(span: Span, low: Str, high: Str) -> Text {
  if span.is_open_ended() {
    return if span.low == 0 { "any time" } else { "over {low}" }
  }

  if span.low == 0 { "up to {high}" } else { "{low} – {high}" }
}

pub fn share_number(share: Share) -> Text { decimal(share, 1000) }

pub fn share_text(share: Share) -> Text { "{share_number(share)}%" }

// A percentage with two decimals, or three where it's close to 100.
pub fn percent(part: Count, whole: Count, rounding: Round) -> Text {
  thousandths = part.mul_div(everyone, whole, rounding) else return "0%"
  if thousandths > 99_900 { return "{decimal(thousandths, 1000)}%" }
  "{decimal(thousandths.mul_div(1, 10, rounding) else never, 100)}%"
}

pub fn percent_range(least: Count, most: Count, whole: Count) -> Text {
  if least == most { return percent(least, whole, :floor) }
  "{percent(least, whole, :floor)} to {percent(most, whole, :ceiling)}"
}

pub fn uploads(count: Count) -> Text {
  "{count.with_commas()} {if count == 1 { "upload" } else { "uploads" }}"
}

// Reads a percentage, with up to three decimals.
pub fn read_share(typed: Str) -> Share? {
  thousandths = (try typed.trim().trim_suffix("%").trim().to_float()) * 1000.0
  if not thousandths.is_near(thousandths.round(), 1e-6) { return none }
  Share.of(try thousandths.round().to_int())
}

// Reads a time, which needs its unit.
pub fn read_time(typed: Str) -> Nanos? {
  amount = try read_amount(typed.replace("\u{a0}", " ").trim())
  (amount.number * F64((try amount.unit).nanos)).round()
    .to_int(1, forever - 1)
    .map(time => Nanos(time))
}
