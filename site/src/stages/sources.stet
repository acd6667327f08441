// Takes a paste as far as the requests in each step of each histogram's history.
import ../colors { color_at }
import ../reading/origin { Origin }
import ../reading/snapshot { Gap, Layout, Paste, Problem, Unit }
import ../rules/bucket { Nanos, Span, forever }
import ../rules/counters { Sample, Seconds, Step, Zero, any_fell, per_bucket, step_between, steps }
import ../rules/restarts { Restarts }
import ../rules/selection { Selection, Ticks, select }
import ../rules/window { Series }
import ./arrivals { Schedule }
import ./cards { Card, Choices, cards_of }
import ./histories { History, Timed, histories, layout_of, place }
import ./intervals { set_intervals_apart }
import ./landmarks { Landmark }
import ./recognize { Counting, Finding, Shape, find_counting, find_shape, find_unit }
import ./server_restarts { ScrapeSum, mark_restarts, restarts_by_server, scrape_sums_by_server }

// Why a step that counts from zero might be a slip.
pub type Oddity = only_a_bucket_fell | no_total_fell | may_hold_older | fell_once_sorted

// One histogram with one set of edges. `server` is its position among the servers.
pub data Source {
  key id: Text,
  name: Text,
  server: Int,
  metric: Text?,
  origin: Origin?,
  is_unplaced: Bool,
  has_joined_rows: Bool,
  choices: Choices,
  unit: Finding<Unit>,
  shape: Finding<Shape>,
  counting: Finding<Counting>,
  series: Series,
  // There's one for each snapshot.
  landmarks: List<Landmark>,
  // These are kept by the time at which the step ends.
  odd_restarts: Map<Seconds, Oddity>,
}

pub fn Source.is_scraped(self) -> Bool { @metric is not none }

pub fn Source.color(self) -> Int { color_at(@server) }

pub fn Source.guesses(self) -> Int {
  if not @series.is_included { return 0 }
  [@unit.basis, @shape.basis, @counting.basis].count(basis => basis == :guess)
}

// Each server's sources are next to each other. A histogram whose name isn't ticked gives no
// source, so that nothing but the ledger can see it.
pub data Intake {
  servers: List<Text> = [],
  sources: List<Source> = [],
  problems: List<Problem> = [],
  selection: Selection = Selection {},
  unticked: List<Step> = [],
}

// All that the answer is made from.
pub fn Intake.series(self) -> List<Series> {
  if @selection.is_waiting() { [] } else { @sources.map(source => source.series) }
}

pub fn Intake.guesses(self) -> Int { @sources.sum(source => source.guesses()) }

pub fn take_in(paste: Paste, choices: Map<Text, Choices>, ticks: Ticks) -> Intake {
  selection = select(paste.metrics, paste.may_mix_names, ticks)
  placed = place(paste.snapshots, selection)
  (counted, restarts) = take_counted(
    placed.counted,
    placed.schedules,
    copy paste.gaps,
    paste.origins,
    paste.table_lines,
    choices,
  )
  var problems = paste.problems + counted.problems
  var others = histories(placed.unticked, Map(), Map(), edit problems)
  mark_restarts(edit others, restarts)
  var servers = Set.of(counted.servers), unticked = List<Step>()
  for history in others {
    servers.add(history.server)
    for run in history.runs {
      unticked.append(steps(separate_samples(run, :cumulative, edit problems), true, :unknown))
    }
  }

  problems.sort_by(problem => problem.line)
  Intake { servers: servers.keys(), sources: counted.sources, problems, selection, unticked }
}

// It's never given an unticked histogram. It also returns the restarts that each server shows.
fn take_counted(
  take snapshots: List<Timed>,
  take schedules: Map<Text, Schedule>,
  take gaps: Map<Text, List<Gap>>,
  origins: Map<Text, Origin>,
  table_lines: [Int],
  choices: Map<Text, Choices>,
) -> (Intake, Map<Text, Restarts>) {
  set_intervals_apart(
    edit snapshots,
    table_lines,
    few => take_histories(few, Map(), Map(), origins, choices).0.sources,
  )
  take_histories(snapshots, schedules, gaps, origins, choices)
}

fn take_histories(
  snapshots: [Timed],
  take schedules: Map<Text, Schedule>,
  take gaps: Map<Text, List<Gap>>,
  origins: Map<Text, Origin>,
  choices: Map<Text, Choices>,
) -> (Intake, Map<Text, Restarts>) {
  var intake = Intake {}, servers = Map<Text, Int>()
  var all = histories(snapshots, schedules, gaps, edit intake.problems)
  restarts = restarts_by_server(all)
  mark_restarts(edit all, restarts)
  scrape_sums = scrape_sums_by_server(all)
  for history in all {
    server = servers.get_or_insert(history.server, servers.size)
    own_restarts = restarts.get(history.server) else Restarts()
    own_sums = scrape_sums.get(history.server) else []
    var ending: Ending? = none
    for at, card in cards_of(history, choices) {
      intake.add_run(history, at, server, origins, card, own_restarts, own_sums, edit ending)
    }
  }

  intake.servers = servers.keys()
  intake.sources.sort_by(source => source.server)
  (intake, restarts)
}

// The last sample of a histogram's earlier runs.
data Ending { sample: Sample, spans: List<Span>, is_running: Bool }

// Running totals carry on where the same edges are only written another way.
fn Ending.carried_to(self, spans: List<Span>?) -> List<Sample> {
  if @is_running and @spans == spans { [Sample { ..@sample, follows_restart: false }] } else { [] }
}

// Whether running totals that begin a run might have carried on after all. Lost lines or a mistyped
// edge look like new edges, and counts per interval have no total to fall.
fn Ending.doubts_restart(self, next: Sample, spans: [Span]) -> Bool {
  if next.follows_restart { return false }
  if not @is_running { return @spans == spans }
  @spans != spans and 0 < @sample.counts.sum() <= next.counts.sum()
}

fn Intake.add_run(
  edit self,
  history: History,
  at: Int,
  server: Int,
  origins: Map<Text, Origin>,
  card: Card,
  restarts: Restarts,
  scrape_sums: [ScrapeSum],
  edit ending: Ending?,
) {
  run = history.runs[at]
  is_scraped = run[0].snapshot.is_scraped()
  layout = layout_of(run)

  Card { id, choices } = card
  unit = find_unit(layout).unless_chosen(choices.unit)
  shape = find_shape(layout.format, run.map(it => it.snapshot.counts)).unless_chosen(choices.shape)
  spans = spans_of(layout, unit.value)
  var own = separate_samples(run, shape.value, edit @problems)
  if is_scraped and ending is some(last) and edit own.first() is some(first) {
    first.follows_restart = restarts.any_within(last.sample.at, first.at)
  }

  carried = ending?.carried_to(spans) else []
  samples = carried + own
  counting = find_counting(layout.format, samples).unless_chosen(choices.counting)
  is_running = counting.value == :running

  var series = Series { spans: [], steps: [], is_included: choices.is_included }
  var odd_restarts = if is_running { find_odd_restarts(samples) } else { Map() }
  falls = if is_running { find_falls(ending, own) } else { Set() }
  if spans is some(made) {
    own_steps = steps_of(history, at, samples, is_running)[carried.size..]
    series = Series { ..series, spans: made, steps: own_steps }
    if own.first() is some(first) {
      if is_running and ending?.doubts_restart(first, made) == true {
        odd_restarts[first.at] = :no_total_fell
      }

      ending = Ending { sample: own[own.size - 1], spans: made, is_running }
    }
  } else {
    message =
      "In {unit.value.plural}, this server's edges are over 100 days or under a nanosecond apart."
    @problems.push(Problem { line: run[0].snapshot.line, message })
  }

  odd_restarts.retain((time, _) => not history.arrivals.has(time))
  for i, step in series.steps {
    if falls.has(step.to) {
      is_marked_row = not is_scraped and own[i].follows_restart
      if history.is_order_in_doubt and not is_marked_row {
        odd_restarts[step.to] = :fell_once_sorted
      }
    } else if is_scraped and may_hold_older(step, restarts, scrape_sums) {
      odd_restarts[step.to] = :may_hold_older
    }
  }

  @sources.push(Source {
    id,
    name: run_name(history, at),
    server,
    metric: run[0].snapshot.metric,
    origin: run[0].snapshot.origin.map(it => origins[it]),
    is_unplaced: run[0].snapshot.is_unplaced,
    has_joined_rows: run.any(it => it.snapshot.has_joined_rows),
    choices,
    unit,
    shape,
    counting,
    series,
    landmarks: run.map(it => Landmark { at: it.at, sum: it.snapshot.counts.sum() }),
    odd_restarts,
  })
}

// Counting begins afresh with the first of `samples`, and wherever the histogram arrives.
fn steps_of(history: History, at: Int, samples: [Sample], are_running: Bool) -> List<Step> {
  claim result.size == samples.size
  claim every i, step in result { is_step_to(step, history, at, samples, i, are_running) }

  var all = List<Step>(), start = 0
  for end in 1..samples.size + 1 {
    // The steps before `start` are made, and there's no arrival between it and `end`.
    invariant all.size == start and start < end and (end <= samples.size or start == samples.size)
    invariant start == 0 or start == samples.size or history.arrivals.has(samples[start].at)
    invariant every i in start + 1..min(end, samples.size) {
      not history.arrivals.has(samples[i].at)
    }

    if end < samples.size and not history.arrivals.has(samples[end].at) { continue }
    zero: Zero = if history.arrivals.get(samples[start].at) is some(scraped) {
      :absent(scraped)
    } else if history.runs.get(at - 1)?.last()?.at is some(changed_after) {
      :other_edges(changed_after)
    } else {
      :unknown
    }

    all.append(steps(samples[start..end], are_running, zero))
    start = end
  }

  all
}

// What the step that ends at sample `i` of run `at` has to be.
spec fn is_step_to(
  step: Step,
  history: History,
  at: Int,
  samples: [Sample],
  i: Int,
  are_running: Bool,
) -> Bool {
  sample = samples.get(i) else return false
  if step.to != sample.at { return false }
  if history.arrivals.get(sample.at) is some(zero) {
    step.kind == :appeared and step.from == zero and step.counts == sample.counts
  } else if i > 0 and are_running {
    samples[i - 1].counts.size == sample.counts.size
      and step == step_between(samples[i - 1], sample)
  } else if i > 0 {
    step.kind == :ordinary and step.from == samples[i - 1].at and step.counts == sample.counts
  } else if history.runs.get(at - 1)?.last() is some(last) {
    step.kind == :new_edges and step.from == last.at and step.counts == sample.counts
  } else {
    step.kind == :first and step.from is none and step.counts == sample.counts
  }
}

fn run_name(history: History, at: Int) -> Text {
  match history.runs.size {
    1 => history.name
    2 => "{history.name} ({if at == 0 { "old" } else { "new" }})"
    else => "{history.name} (edges {at + 1})"
  }
}

fn separate_samples(run: [Timed], shape: Shape, edit problems: List<Problem>) -> List<Sample> {
  // Only cumulative counts that fall along their row are left out, and each such row is reported.
  spec kept = usable(run, shape)
  claim result.size == kept.size
    and every i, sample in result { is_sample_of(sample, kept[i], shape) }
  claim problems.size == (old problems).size + run.size - kept.size

  var samples = List<Sample>()
  for timed in run {
    snapshot = timed.snapshot
    counts = if shape == :separate {
      snapshot.counts
    } else {
      per_bucket(snapshot.counts) else {
        message = "These counts are cumulative, so none can be less than the one before it."
        problems.push(Problem { line: snapshot.line, message })
        continue
      }
    }

    samples.push(Sample { at: timed.at, counts, follows_restart: snapshot.follows_restart })
  }

  samples
}

spec fn usable(run: [Timed], shape: Shape) -> [Timed] {
  run.filter(it => shape == :separate or it.snapshot.counts.is_sorted())
}

spec fn is_sample_of(sample: Sample, timed: Timed, shape: Shape) -> Bool {
  written = timed.snapshot.counts
  sample.at == timed.at
    and sample.follows_restart == timed.snapshot.follows_restart
    and sample.counts.size == written.size
    and every i, count in written {
      count == if shape == :separate { sample.counts[i] } else { sample.counts[..i + 1].sum() }
    }
}

// When a bucket fell though the total didn't. That's taken for a restart, but a mistyped count
// looks the same, and would have all of the server's running totals counted again.
fn find_odd_restarts(samples: [Sample]) -> Map<Seconds, Oddity> {
  var found = Map<Seconds, Oddity>()
  for i in 1..samples.size {
    (before, after) = (samples[i - 1].counts, samples[i].counts)
    if not samples[i].follows_restart and any_fell(before, after) and after.sum() >= before.sum() {
      found[samples[i].at] = :only_a_bucket_fell
    }
  }

  found
}

// When a run's running total was less than at its histogram's snapshot before, whatever the edges.
fn find_falls(ending: Ending?, own: [Sample]) -> Set<Seconds> {
  var times = Set<Seconds>()
  var before = if ending is some(last) and last.is_running { last.sample.counts.sum() } else { 0 }
  for sample in own {
    total = sample.counts.sum()
    if total < before { times.add(sample.at) }
    before = total
  }

  times
}

// Whether a scraped step counts from zero on the evidence of other histograms, and then has more
// than all that its server's last scrape had counted.
fn may_hold_older(step: Step, restarts: Restarts, scrape_sums: [ScrapeSum]) -> Bool {
  from = step.from else return false
  if step.kind != :appeared and not restarts.any_within(from, step.to) { return false }
  last = scrape_sums.get(scrape_sums.partition_point(((at, _)) => at < step.to) - 1)
  step.total() > (last.map(((_, sum)) => sum) else 0)
}

fn spans_of(layout: Layout, unit: Unit) -> List<Span>? {
  // The spans end at the edges and then at no limit, and each begins where the one before it ended.
  claim if result is some(made) and layout.nanos(unit) returns edges {
    made.size == edges.size + 1 and every i, span in made {
      span.low == (edges.get(i - 1) else 0) and span.high == (edges.get(i) else forever)
    }
  }

  var spans = List<Span>(), low: Nanos = 0
  for edge in layout.nanos(unit) {
    if edge >= forever or (edge <= low and not spans.is_empty()) { return none }
    spans.push(Span { low, high: edge })
    low = edge
  }

  spans.push(Span { low, high: forever })
  spans
}
