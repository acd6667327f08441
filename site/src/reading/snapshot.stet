// Snapshots as they were written, before anything has been decided about what they mean.
import ../rules/bucket { Count }
import ../rules/counters { Seconds }
import ./origin { Origin }
import ./unnamed { Unnamed }

pub table Unit | symbol: Str | plural: Str    | nanos: Int {
  nanoseconds  | "ns"        | "nanoseconds"  | 1
  microseconds | "µs"        | "microseconds" | 1_000
  milliseconds | "ms"        | "milliseconds" | 1_000_000
  seconds      | "s"         | "seconds"      | 1_000_000_000
}

// A table whose edges line begins with `le` says that its counts are cumulative, as Prometheus's
// are.
pub type Format = plain_table | le_table | prometheus | csv

// `edges` rise, and leave out the last one, which is always infinity.
pub data Layout { format: Format, edges: List<F64>, unit: Unit? }

// The edges in whole nanoseconds, if they were written in `unit`.
pub fn Layout.nanos(self, unit: Unit) -> List<Int> {
  @edges.map(edge => (edge * F64(unit.nanos)).round().to_int_clamped())
}

// A `clock` has only the seconds since midnight.
pub type Stamp = missing | clock(Seconds) | dated(Seconds)

// A scraped server can have several histograms. A table's has the name of its server, and no
// `metric`.
pub data Snapshot {
  line: Int,
  server: Text,
  histogram: Text,
  metric: Text? = none,
  // A scraped histogram's id. Unlike its title, that doesn't depend on the rest of the paste.
  origin: Text? = none,
  // Whether it was scraped with neither an instance label nor a server line.
  is_unplaced: Bool = false,
  stamp: Stamp,
  layout: Layout,
  counts: List<Count>,
  follows_restart: Bool = false,
  // Whether it's a CSV with estimates, and so has fewer buckets than it had rows.
  has_joined_rows: Bool = false,
} where counts.size == layout.edges.size + 1

pub fn Snapshot.is_scraped(self) -> Bool { @metric is not none }

// When and where a snapshot was taken, with nothing of what it counted.
pub data Sighting { server: Text, metric: Text?, stamp: Stamp }

pub fn Sighting.is_scraped(self) -> Bool { @metric is not none }

// It's none for a table's row, and for a scrape whose counts aren't cumulative, which is left out.
pub fn Snapshot.scraped_total(self) -> Count? {
  if @is_scraped() and @counts.is_sorted() { @counts[@counts.size - 1] } else { none }
}

// Something in the paste that was left out, and why.
pub data Problem { line: Int, message: Text }

// Where a scraped histogram had lines that gave no snapshot. `stamp` is none if it was unreadable.
pub data Gap { line: Int, stamp: Stamp? }

pub data Paste {
  snapshots: List<Snapshot> = [],
  problems: List<Problem> = [],
  // These are kept by the histogram's name.
  gaps: Map<Text, List<Gap>> = Map(),
  // These are kept by their ids.
  origins: Map<Text, Origin> = Map(),
  // The line on which each table or CSV begins.
  table_lines: List<Int> = [],
  unnamed: List<Unnamed> = [],
  metrics: List<Text> = [],
  // Whether any one scrape of a server has several of those, or might have, since an unplaced
  // histogram could be from the same scrape as any other.
  may_mix_names: Bool = false,
}

// The failure of a line that can't be read.
pub data Unreadable { message: Text }
