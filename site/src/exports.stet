// The answer as text to take elsewhere.
import ./breakdown { Breakdown, Row }
import ./caveats { caveats }
import ./explaining {
  bucket_name, comparison_text, explain_verdict, group_range_text, names_text, target_text,
  verdict_text,
}
import ./reading/csv { csv_heading }
import ./rules/bounds { Share, Target, judge, percentile }
import ./rules/bucket { Bucket, Nanos, forever, total }
import ./rules/doubt { culprits }
import ./rules/merge { CommonBucket }
import ./stages/grouping { Groups }
import ./stages/intake { Intake }
import ./stages/stops { Stretch }
import ./wording { decimal, range_text, share_number, uploads }

// A summary for a ticket or a chat. It carries the same caveats as the page. `buckets` have been
// added up by `groups`.
pub fn report(
  intake: Intake,
  stretch: Stretch,
  groups: Groups,
  breakdown: Breakdown?,
  buckets: [Bucket],
  shares: [Share],
  targets: [Target],
) -> Text {
  included = groups.answering(intake.sources).map(at => Text(intake.sources[at].name))
  var lines: List<Text> = [
    if included.is_empty() {
      "No uploads"
    } else {
      "{uploads(total(buckets))} on {included.join(", ")}"
    },
    "Window: {stretch.text()}",
  ]
  if groups.is_grouped() { lines.push("Grouped by: {groups.by.text()}") }
  if groups.shown_group() is some(group) { lines.push("Showing only: {group.name}") }
  if names_text(intake) is some(names) { lines.push(names) }
  lines.extend(caveats(intake, stretch).map(caveat => caveat.text))
  lines.push("")
  for share in shares {
    range = percentile(buckets, share) else continue
    var line = "p{share_number(share)}: {range_text(range)}"
    if culprits(buckets, range).first() is some(worst) {
      line.add(" (most doubt: {bucket_name(worst.bucket, groups)})")
    }

    lines.push(line)
  }

  if not targets.is_empty() { lines.push("") }
  for target in targets {
    verdict = judge(buckets, target)
    var line =
      "{target_text(target)}: {verdict_text(verdict)}. {explain_verdict(target, buckets, groups)}"
    if groups.shown is none and breakdown?.hidden_misses(target, verdict) is some(note) {
      line.add(" {note}")
    }

    lines.push(line)
  }

  if breakdown is some(table) and table.baseline_row() is some(baseline) {
    lines.push("")
    lines.push("Each group at p{share_number(table.share)}, slowest first")
    lines.push("Baseline: {baseline.name}")
    lines.extend(table.rows.map(row => row_text(row, table, targets)))
  }

  lines.join("\n").replace("\u{a0}", " ") + "\n"
}

fn row_text(row: Row, breakdown: Breakdown, targets: [Target]) -> Text {
  range = row.range else return "{row.name}: no uploads."
  var text = "{row.name}: {uploads(row.uploads)} from {row.servers.with_noun("server")}, {group_range_text(range)}"
  if breakdown.is_baseline(row) { text.add(", Baseline") }
  if breakdown.comparison(row) is some(comparison) { text.add(", {comparison_text(comparison)}") }
  proviso = if row.has_guesses { ", if the guesses are right" } else { "" }
  verdicts = targets.map(it => " {target_text(it)}: {verdict_text(row.verdict(it))}{proviso}.")
  "{text}.{verdicts.join("")}"
}

pub fn csv(common: [CommonBucket]) -> Text {
  rows = common.map(
    it => "{in_ms(it.span.low)},{in_ms(it.span.high)},{it.count},{it.at_least},{it.at_most}\n"
  )
  "{csv_heading}\n{rows.join("")}"
}

fn in_ms(time: Nanos) -> Text {
  if time == forever { "inf" } else { decimal(time, 1_000_000) }
}
