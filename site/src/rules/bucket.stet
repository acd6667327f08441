// What a histogram knows about a request: which bucket it fell in, and nothing more.

// This stands for "no upper limit". It's about 104 days, and every real edge is below it.
pub const forever = 9_000_000_000_000_000

// Times are whole nanoseconds, so that 0.25 s and 250 ms are exactly the same edge.
pub type Nanos = Int where 0 <= it <= forever
pub type Count = Int where it >= 0

// The times above `low`, up to and including `high`. A span that starts at zero includes zero.
pub data Span { low: Nanos, high: Nanos } where low < high or (low == 0 and high == 0)

pub fn Span.starts_by(self, time: Nanos) -> Bool { @low < time or @low == 0 }

pub fn Span.ends_by(self, time: Nanos) -> Bool { @high <= time }

pub fn Span.holds(self, time: Nanos) -> Bool { @starts_by(time) and time <= @high }

pub fn Span.is_open_ended(self) -> Bool { @high == forever }

// One of a server's original buckets. `series` is the position of the series that it came from,
// or of its group once a group's buckets have been added up.
pub data Bucket { series: Int, span: Span, count: Count }

// Whether it has requests that could be on either side of `time`.
pub fn Bucket.straddles(self, time: Nanos) -> Bool {
  @count > 0 and @span.starts_by(time) and not @span.ends_by(time)
}

pub fn total(buckets: [Bucket]) -> Count { buckets.sum(bucket => bucket.count) }

// The requests that took `time` or less, even if each was as slow as its bucket allows.
pub fn surely_within(buckets: [Bucket], time: Nanos) -> Count {
  buckets.sum(bucket => if bucket.span.ends_by(time) { bucket.count } else { 0 })
}

// The requests that took `time` or less, if each was as fast as its bucket allows.
pub fn possibly_within(buckets: [Bucket], time: Nanos) -> Count {
  buckets.sum(bucket => if bucket.span.starts_by(time) { bucket.count } else { 0 })
}
