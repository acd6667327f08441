// Recognizes what each run of a history counts, and carries its running totals on from the run
// before.
import ../reading/snapshot { Layout, Problem, Unit }
import ../rules/bucket { Nanos, Span, forever }
import ../rules/counters { Sample, per_bucket }
import ../rules/restarts { Restarts }
import ./cards { AllChoices, Card, cards_of }
import ./histories { History, Timed, layout_of }
import ./recognize { Counting, Finding, Shape, find_counting, find_shape, find_unit }

// A run, once it's known what its numbers mean.
pub data Recognized {
  card: Card,
  is_scraped: Bool,
  unit: Finding<Unit>,
  shape: Finding<Shape>,
  counting: Finding<Counting>,
  // It's none if the edges don't fit the unit, and then the run has no steps.
  spans: List<Span>?,
  earlier: Ending?,
  // Those from `first_own` on are its own. One before that is carried on from `earlier`.
  samples: List<Sample>,
  first_own: Size,
}

pub fn Recognized.is_running(self) -> Bool { @counting.value == :running }

// The last sample of a histogram's earlier runs.
pub data Ending { sample: Sample, spans: List<Span>, is_running: Bool }

fn Recognized.ending(self) -> Ending? {
  sample = try @samples[@first_own..].last()
  Ending { sample, spans: try @spans, is_running: @is_running() }
}

// Running totals carry on where the same edges are only written another way.
fn Ending.carried_to(self, spans: List<Span>?) -> Sample? {
  if @is_running and @spans == spans { Sample { ..@sample, follows_restart: false } } else { none }
}

// There's one for each run. `restarts` are those of the history's server.
pub fn recognize_runs(
  history: History,
  choices: AllChoices,
  restarts: Restarts,
  edit problems: List<Problem>,
) -> List<Recognized> {
  var all = List<Recognized>(), earlier: Ending? = none
  for at, card in cards_of(history, choices) {
    run = recognize_run(history.runs[at], card, earlier, restarts, edit problems)
    if run.ending() is some(ending) { earlier = ending }
    all.push(run)
  }

  all
}

fn recognize_run(
  run: [Timed],
  card: Card,
  earlier: Ending?,
  restarts: Restarts,
  edit problems: List<Problem>,
) -> Recognized {
  (layout, choices, is_scraped) = (layout_of(run), card.choices, run[0].snapshot.is_scraped())
  unit = find_unit(layout).unless_chosen(choices.unit)
  shape = find_shape(layout.format, run.map(it => it.snapshot.counts)).unless_chosen(choices.shape)
  var samples = separate_samples(run, shape.value, edit problems)

  spans = spans_of(layout, unit.value)
  if spans is none {
    message =
      "In {unit.value.plural}, this server's edges are over 100 days or under a nanosecond apart."
    problems.push(Problem { line: run[0].snapshot.line, message })
  }

  // A server's restarts have been marked within each run, but not from one run to the next.
  if is_scraped and earlier is some(last) and edit samples.first() is some(first) {
    first.follows_restart = restarts.any_within(last.sample.at, first.at)
  }

  carried = earlier?.carried_to(spans)
  first_own = if carried is none { 0 } else { 1 }
  if carried is some(sample) { samples.insert(0, sample) }
  counting = find_counting(layout.format, samples).unless_chosen(choices.counting)
  Recognized { card, is_scraped, unit, shape, counting, spans, earlier, samples, first_own }
}

pub fn separate_samples(run: [Timed], shape: Shape, edit problems: List<Problem>) -> List<Sample> {
  // Only cumulative counts that fall along their row are left out, and each such row is reported.
  spec kept = usable(run, shape)
  claim result.size == kept.size
    and every i, sample in result { is_sample_of(sample, kept[i], shape) }
  claim problems.size == (old problems).size + run.size - kept.size

  var samples = List<Sample>()
  for timed in run {
    snapshot = timed.snapshot
    counts = if shape == :separate {
      snapshot.counts
    } else {
      per_bucket(snapshot.counts) else {
        message = "These counts are cumulative, so none can be less than the one before it."
        problems.push(Problem { line: snapshot.line, message })
        continue
      }
    }

    samples.push(Sample { at: timed.at, counts, follows_restart: snapshot.follows_restart })
  }

  samples
}

spec fn usable(run: [Timed], shape: Shape) -> [Timed] {
  run.filter(it => shape == :separate or it.snapshot.counts.is_sorted())
}

spec fn is_sample_of(sample: Sample, timed: Timed, shape: Shape) -> Bool {
  written = timed.snapshot.counts
  sample.at == timed.at
    and sample.follows_restart == timed.snapshot.follows_restart
    and sample.counts.size == written.size
    and every i, count in written {
      count == if shape == :separate { sample.counts[i] } else { sample.counts[..i + 1].sum() }
    }
}

fn spans_of(layout: Layout, unit: Unit) -> List<Span>? {
  // The spans end at the edges and then at no limit, and each begins where the one before it ended.
  claim if result is some(made) and layout.nanos(unit) returns edges {
    made.size == edges.size + 1 and every i, span in made {
      span.low == (edges.get(i - 1) else 0) and span.high == (edges.get(i) else forever)
    }
  }

  var spans = List<Span>(), low: Nanos = 0
  for edge in layout.nanos(unit) {
    if edge >= forever or (edge <= low and not spans.is_empty()) { return none }
    spans.push(Span { low, high: edge })
    low = edge
  }

  spans.push(Span { low, high: forever })
  spans
}
