// The answer for each group, which the page and the copied report share.
import ./rules/bounds { Share, Target, Verdict, judge, percentile }
import ./rules/bucket { Bucket, Count, Span, total }
import ./rules/by_group { split }
import ./rules/comparison { Comparison, compare }
import ./stages/grouping { Groups }
import ./stages/sources { Source }

// `group` is its position among the groups, and `servers` counts those that had any of its uploads.
pub data Row {
  group: Int,
  name: Text,
  buckets: List<Bucket>,
  uploads: Count,
  servers: Int,
  range: Span?,
  has_guesses: Bool,
}

pub fn Row.verdict(self, target: Target) -> Verdict { judge(@buckets, target) }

// The slowest rows are first, and those with no uploads are last. `baseline` is one's position.
pub data Breakdown { share: Share, rows: List<Row>, baseline: Int? }

// `buckets` have every group's accepted uploads.
pub fn Breakdown.new(
  groups: Groups,
  sources: [Source],
  buckets: [Bucket],
  share: Share,
) -> Breakdown {
  // Each row's figures are made from its own group's buckets, and no upload is lost or repeated.
  claim result.rows.sum(row => row.uploads) == buckets.sum(it => it.count)
  claim every row in result.rows {
    row.buckets == buckets.filter(it => groups.of_source.get(it.series) == row.group)
      and row.uploads == total(row.buckets)
      and row.range == percentile(row.buckets, share)
  }

  var rows = List<Row>()
  for group, own in split(buckets, groups.of_source, groups.all.size) {
    rows.push(Row {
      group,
      name: groups.all[group].name,
      buckets: own,
      uploads: total(own),
      servers: Set.of(own.filter(it => it.count > 0).map(it => sources[it.series].server)).size,
      range: percentile(own, share),
      has_guesses: groups.all[group].guesses(sources) > 0,
    })
  }

  rows.sort_by(row => (slowest_first(row.range), row.name[..]))
  baseline = if groups.baseline is some(picked) {
    rows.find_where(row => row.group == picked)
  } else {
    rows.find_min_by(row => (-row.uploads, row.name[..]))
  }

  Breakdown { share, rows, baseline }
}

pub fn Breakdown.baseline_row(self) -> read Row? { @rows.get(try @baseline) }

pub fn Breakdown.is_baseline(self, row: Row) -> Bool { @baseline_row()?.group == row.group }

// There's none for the baseline itself, or unless both have uploads.
pub fn Breakdown.comparison(self, row: Row) -> Comparison? {
  if @is_baseline(row) { return none }
  compare(try row.range, try @baseline_row()?.range)
}

const most_named = 3

// Names the groups that miss a target, unless its `overall` verdict already says that it's missed.
pub fn Breakdown.hidden_misses(self, target: Target, overall: Verdict) -> Text? {
  if overall == :missed { return none }
  missing =
    @rows.filter_map(row => if row.verdict(target) == :missed { "“{row.name}”" } else { none })
  var names = missing.first_items(most_named).list()
  if missing.size > most_named {
    names.push("{(missing.size - most_named).with_commas()} more")
  }

  last = try names.pop()
  if names.is_empty() {
    "But {last} misses it."
  } else {
    "But {names.join(", ")} and {last} miss it."
  }
}

fn slowest_first(range: Span?) -> (Int, Int) {
  if range is some(span) { (-span.low, -span.high) } else { (1, 0) }
}
