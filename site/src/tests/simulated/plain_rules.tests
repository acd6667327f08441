// README.md's rules for scraped histograms, written slowly and plainly from its words. It shares no
// code with the pipeline, so that one slip can't change both.
import ../../stages/intake { Intake }
import ../helpers/answer_helpers { intake_of }
import ./fleet_helpers { Scraped, paste_of }

// When it ends, when it begins or else -1, and each bucket's count.
type PlainStep = (Int, Int, List<Int>)

// The counted histograms' steps, the times of the restarts that might be slips, both in order, and
// the ledger's count for unticked names.
pub data Outcome { steps: List<PlainStep>, questioned: List<Int>, unticked: Int }

pub fn pipeline_outcome(intake: Intake) -> Outcome {
  steps = intake.series().flat_map(series => series.steps)
  Outcome {
    steps: steps.map(it => (it.to, it.from else -1, it.counts.map(count => Int(count)))).sorted(),
    questioned: intake.sources.flat_map(source => source.slips.keys()).sorted(),
    unticked: intake.unticked.sum(step => step.total()),
  }
}

// `all` is in the order of the paste, and its times have no dates.
pub fn plain_outcome(all: [Scraped], ticked: [Text]) -> Outcome {
  var outcome = Outcome { steps: [], questioned: [], unticked: 0 }
  for now in all {
    own = all.filter(it => it.server == now.server)
    step = step_to(now, own, ticked)
    counted = own.filter(it => ticked.has(it.metric))
    if ticked.has(now.metric)
        and (is_questioned(now, step, counted)
          or may_hold_older(now, step, counted)
          or fell_once_sorted(now, counted)) {
      outcome.questioned.push(now.at)
    }

    if ticked.has(now.metric) { outcome.steps.push(step) } else { outcome.unticked += step.2.sum() }
  }

  outcome.steps.sort()
  outcome.questioned.sort()
  outcome
}

// `own` has all that was scraped from its server.
fn step_to(now: Scraped, own: [Scraped], ticked: [Text]) -> PlainStep {
  counted = own.filter(it => ticked.has(it.metric))
  last = previous(now, own) else return (now.at, scrape_before(now.at, own), separate(now))

  // What happened on the server while this step ran.
  meanwhile = counted.filter(it => last.at <= it.at <= now.at)
  missed = scrape_before(now.at, meanwhile)
  has_fall = meanwhile.any(it => previous(it, meanwhile) is some(was) and total(it) < total(was))
  if ticked.has(now.metric) and missed > last.at and has_fall {
    return (now.at, missed, separate(now))
  }

  (before, after) = (separate(last), separate(now))
  if last.edges != now.edges
      or meanwhile.any(it => shows_restart(it, meanwhile))
      or after.size.any_below(i => after[i] < before[i]) {
    return (now.at, last.at, after)
  }

  (now.at, last.at, List.filled_by(after.size, i => after[i] - before[i]))
}

// Whether the step counted a total again that hadn't fallen, with no restart of its server.
fn is_questioned(now: Scraped, step: PlainStep, counted: [Scraped]) -> Bool {
  last = previous(now, counted) else return false
  meanwhile = counted.filter(it => last.at <= it.at <= now.at)
  step.1 == last.at
    and step.2.sum() == total(now)
    and 0 < total(last) <= total(now)
    and not meanwhile.any(it => shows_restart(it, meanwhile))
}

// Whether it appeared, came back or restarted with its server, though its own total didn't fall,
// and then counted more than all of its server's last scrape.
fn may_hold_older(now: Scraped, step: PlainStep, counted: [Scraped]) -> Bool {
  is_from_zero = if previous(now, counted) is some(last) {
    meanwhile = counted.filter(it => last.at <= it.at <= now.at)
    total(last) <= total(now)
      and (step.1 > last.at or meanwhile.any(it => shows_restart(it, meanwhile)))
  } else {
    step.1 != -1
  }

  earlier = scrape_before(now.at, counted)
  is_from_zero and step.2.sum() > counted.filter(it => it.at == earlier).sum(total)
}

// Whether its total fell, and its histogram's snapshots weren't pasted in order.
fn fell_once_sorted(now: Scraped, counted: [Scraped]) -> Bool {
  times = counted.filter(it => are_same(it, now)).map(it => it.at)
  times != times.sorted() and previous(now, counted) is some(last) and total(now) < total(last)
}

// Whether it was the busiest of those in both its scrape and the one before, and has fallen since.
fn shows_restart(now: Scraped, counted: [Scraped]) -> Bool {
  earlier = scrape_before(now.at, counted)
  in_both = counted.filter(
    it => it.at == earlier and counted.any(later => later.at == now.at and are_same(it, later))
  )

  was = in_both.first_where(it => are_same(it, now)) else return false
  total(now) < total(was) and in_both.all(other => total(other) <= total(was))
}

fn previous(now: Scraped, among: [Scraped]) -> Scraped? {
  among.filter(it => are_same(it, now) and it.at < now.at).sorted_by(it => it.at).pop()
}

fn scrape_before(time: Int, among: [Scraped]) -> Int {
  among.map(it => it.at).filter(at => at < time).max() else -1
}

fn are_same(a: Scraped, b: Scraped) -> Bool { a.metric == b.metric and a.labels == b.labels }

fn total(scraped: Scraped) -> Int { scraped.counts[scraped.counts.size - 1] }

fn separate(scraped: Scraped) -> List<Int> {
  List.filled_by(scraped.counts.size, i => scraped.counts[i] - (scraped.counts.get(i - 1) else 0))
}

// These scrapes needn't be those of any real server. Their counts rise, fall and tie at random, and
// any histogram can be missing from any of them.
type Few = Int where 0 <= it <= 5
data Reading { fast: Few, slow: Few, edges: Few }

data Scrape {
  is_web_2: Bool,
  ok: Reading?,
  timeouts: Reading?,
  errors: Reading?,
  queries: Reading?,
}

type Scrapes = List<Scrape> where it.size <= 10

fn scraped_in(scrape: Scrape, at: Int) -> List<Scraped> {
  server = if scrape.is_web_2 { "web-2" } else { "web-1" }
  histograms = [
    ("upload_seconds", 200, scrape.ok),
    ("upload_seconds", 504, scrape.timeouts),
    ("upload_seconds", 500, scrape.errors),
    ("query_seconds", 200, scrape.queries),
  ]

  histograms.filter_map(((metric, status, found)) => {
    reading = try found
    Scraped {
      server,
      heading: "server {server}",
      at,
      metric,
      labels: "status=\"{status}\",",
      edges: [if reading.edges == 3 { "2" } else { "1" }],
      counts: [reading.fast, reading.fast + reading.slow],
    }
  })
}

test "any scrapes give the steps that the plain rules do, in whichever order they're pasted" (
  scrapes: Scrapes,
  counts_queries: Bool,
) {
  // They share times in pairs, unless that would give one server two scrapes at once.
  all = List
    .filled_by(scrapes.size, i => {
      is_paired = i % 2 == 1 and scrapes[i].is_web_2 != scrapes[i - 1].is_web_2
      scraped_in(scrapes[i], 60 * (if is_paired { i - 1 } else { i }))
    })
    .flat_map(scraped => scraped)

  ticks: Map<Text, Bool> =
    Map.of_pairs([("upload_seconds", true), ("query_seconds", counts_queries)])
  ticked = ticks.keys().filter(name => ticks[name])
  for pasted in [all, all.reversed(), all.sorted_by(it => it.labels[..])] {
    intake = intake_of(paste_of(pasted), ticks: ticks)
    expect intake.problems == [] and pipeline_outcome(intake) == plain_outcome(pasted, ticked)

    // The order can raise a warning, but that changes no step.
    expect pipeline_outcome(intake).steps == plain_outcome(all, ticked).steps
  }
}
