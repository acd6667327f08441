// The answer as text to take elsewhere.
import ./caveats { caveats }
import ./explaining { bucket_name, explain_verdict, names_text, target_text, verdict_text }
import ./rules/bounds { Share, Target, judge, percentile }
import ./rules/bucket { Bucket, Nanos, forever, total }
import ./rules/doubt { culprits }
import ./rules/merge { CommonBucket }
import ./stages/grouping { Groups }
import ./stages/sources { Intake }
import ./stages/stops { Stretch }
import ./wording { decimal, range_text, share_number, uploads }

// A summary for a ticket or a chat. It carries the same caveats as the page. `buckets` have been
// added up by `groups`.
pub fn report(
  intake: Intake,
  stretch: Stretch,
  groups: Groups,
  buckets: [Bucket],
  shares: [Share],
  targets: [Target],
) -> Text {
  included =
    intake.sources.filter(source => source.series.is_included).map(source => Text(source.name))
  var lines: List<Text> = [
    "{uploads(total(buckets))} on {included.join(", ")}",
    "Window: {stretch.text()}",
  ]
  if names_text(intake) is some(names) { lines.push(names) }
  lines.extend(caveats(intake, stretch).map(caveat => caveat.text))
  lines.push("")
  for share in shares {
    range = percentile(buckets, share) else continue
    var line = "p{share_number(share)}: {range_text(range)}"
    if culprits(buckets, range).first() is some(worst) {
      line.add(" (most doubt: {bucket_name(worst.bucket, groups)})")
    }

    lines.push(line)
  }

  if not targets.is_empty() { lines.push("") }
  for target in targets {
    verdict = verdict_text(judge(buckets, target))
    lines.push(
      "{target_text(target)}: {verdict}. {explain_verdict(target, buckets, groups)}"
    )
  }

  lines.join("\n").replace("\u{a0}", " ") + "\n"
}

pub fn csv(common: [CommonBucket]) -> Text {
  rows = common.map(
    it => "{in_ms(it.span.low)},{in_ms(it.span.high)},{it.count},{it.at_least},{it.at_most}\n"
  )
  "above_ms,up_to_ms,uploads,at_least,at_most\n{rows.join("")}"
}

fn in_ms(time: Nanos) -> Text {
  if time == forever { "inf" } else { decimal(time, 1_000_000) }
}
