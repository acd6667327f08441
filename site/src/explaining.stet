// The sentences that explain an answer, which the page and the copied report share.
import ./rules/bounds { Target, Verdict, judge, needed }
import ./rules/bucket { Bucket, Span, possibly_within, surely_within, total }
import ./rules/comparison { Comparison, Gap }
import ./rules/doubt { straddlers }
import ./rules/window { Fate }
import ./stages/grouping { Groups }
import ./stages/intake { Intake }
import ./wording {
  bucket_text, exact_time, outward, percent, range_text, share_text, time_at_least, uploads,
}

pub fn target_text(target: Target) -> Text {
  "{share_text(target.share)} within {exact_time(target.limit)}"
}

pub table verdict_text(verdict: Verdict) -> Str {
  :met         => "Met"
  :missed      => "Missed"
  :undecided   => "Can't tell"
  :no_requests => "No uploads"
}

pub table fate_text(fate: Fate) -> Str {
  :accepted      => "Accepted"
  :before_first  => "Before a server's first snapshot"
  :outside       => "Outside the window"
  :cut_by_window => "Only partly in the window"
  :switched_off  => "On servers that are switched off"
}

// Says which histogram names the answer is made from, if there was a choice of them.
pub fn names_text(intake: Intake) -> Text? {
  if not intake.selection.is_asked and intake.selection.names.size < 2 { return none }
  names = intake.sources.filter_map(it => if it.series.is_included { it.metric } else { none })
  if names.is_empty() { return "Only tables are counted as upload times." }
  "Names counted as upload times: {Set.of(names).keys().sorted().join(", ")}."
}

// A range in the breakdown, worded as the headline's is.
pub fn group_range_text(range: Span) -> Text {
  if range.low > 0 or range.is_open_ended() { return range_text(range) }
  "{exact_time(outward(range).high)} or less"
}

pub fn comparison_text(comparison: Comparison) -> Text {
  match comparison {
    :slower(gap) => "Slower{gap_text(gap)}"
    :faster(gap) => "Faster{gap_text(gap)}"
    :undecided => "Can't tell"
  }
}

fn gap_text(gap: Gap) -> Text {
  if gap == 0 { "" } else { " by more than {time_at_least(gap)}" }
}

// Here and below, the buckets have been added up by `groups`.
pub fn bucket_name(bucket: Bucket, groups: Groups) -> Text {
  name = groups.all[bucket.series].name
  place = if groups.by is :nothing | :server { "on {name}" } else { "in the group “{name}”" }
  "the “{bucket_text(bucket.span)}” bucket {place}"
}

pub fn explain_verdict(target: Target, buckets: [Bucket], groups: Groups) -> Text {
  requests = total(buckets)
  least = percent(surely_within(buckets, target.limit), requests, :floor)
  most = percent(possibly_within(buckets, target.limit), requests, :ceiling)
  match judge(buckets, target) {
    :met => "At least {least} were in time, even if each was as slow as its bucket allows."
    :missed => "At most {most} were in time. {explain_miss(target, buckets)}"
    :undecided => "From {least} to {most} were in time. {explain_doubt(target, buckets, groups)}"
    :no_requests => "There's nothing to judge it by."
  }
}

// The counts show the miss even where the percentage has been rounded up to the target's.
fn explain_miss(target: Target, buckets: [Bucket]) -> Text {
  requests = total(buckets)
  allowed = requests - needed(target.share, requests)
  too_slow = requests - possibly_within(buckets, target.limit)
  verb = if too_slow == 1 { "was" } else { "were" }
  "It allows {uploads(allowed)} to be slower, but at least {too_slow.with_commas()} {verb}."
}

fn explain_doubt(target: Target, buckets: [Bucket], groups: Groups) -> Text {
  unsure = straddlers(buckets, target.limit)
  shortfall = needed(target.share, total(buckets)) - surely_within(buckets, target.limit)
  settled: Text = if unsure.size == 1 { "all" } else { unsure[0].count.with_commas() }
  "It needs {shortfall.with_commas()} of the {uploads(total(unsure))} that could be on either side. "
    + "An edge at {exact_time(target.limit)} in {bucket_name(unsure[0], groups)} would settle "
    + "{settled} of them."
}
