// Where times and shares go on the chart. Positions are percentages, from its top left corner.
import ../rules/bounds { Share, everyone }
import ../rules/bucket { Bucket, Nanos, forever }
import ../rules/grid { every_edge, round_times }
import ../wording { to_digits }

// A logarithmic scale, from half the lowest edge to twice the highest.
pub type TimeAxis { left: F64, right: F64 }

pub fn TimeAxis.new(buckets: [Bucket]) -> TimeAxis {
  edges = every_edge(buckets).edges.filter(edge => edge < forever)
  TimeAxis { left: F64(edges.first() else 1) / 2.0, right: F64(edges.last() else 1) * 2.0 }
}

pub fn TimeAxis.x(self, time: Nanos) -> F64 {
  100.0 * (F64(time).clamp(@left, @right) / @left).ln() / (@right / @left).ln()
}

// The time is rounded to two digits, so that pointing lands on numbers that someone might choose.
pub fn TimeAxis.time_at(self, x: F64) -> Nanos {
  time = @left * (@right / @left).pow(x.clamp(0.0, 100.0) / 100.0)
  to_digits(time.round().to_int_clamped(1, forever / 2), 2, :half_up)
}

// As many round times as there's room to label.
pub fn TimeAxis.ticks(self) -> List<Nanos> {
  times = round_times(@left.ceil().to_int_clamped(0, forever), @right.to_int_clamped(0, forever))
  if times.size <= 10 { return times }
  times.filter(time => time == 10.pow(time.ilog10()))
}

// Shares are spaced by their odds, so that 99% to 99.9% gets as much room as 90% to 99%.
const bottom_odds = -1.3
const top_odds = 4.3

pub const share_ticks: List<Share> = [10_000, 50_000, 90_000, 99_000, 99_900, 99_990]

pub fn fraction_y(fraction: F64) -> F64 {
  odds = (fraction / (1.0 - fraction)).log10().clamp(bottom_odds, top_odds)
  100.0 * (top_odds - odds) / (top_odds - bottom_odds)
}

pub fn share_y(share: Share) -> F64 { fraction_y(F64(share) / F64(everyone)) }

// The nearest share that someone might choose, such as 75%, 98% or 99.7%.
pub fn share_at(y: F64) -> Share {
  odds = (10.0).pow(top_odds - y.clamp(0.0, 100.0) / 100.0 * (top_odds - bottom_odds))
  slower = (F64(everyone) / (1.0 + odds)).round().to_int_clamped(1, 95_000)
  everyone
    - if slower < 10_000 {
      to_digits(slower, 1, :half_up)
    } else {
      (slower + 2500).round_down(5000)
    }
}
