// Makes a source of each run of each history, with the requests in each of its steps.
import ../colors { color_at }
import ../reading/origin { Origin }
import ../reading/snapshot { Problem, Unit }
import ../rules/counters { Sample, Seconds, Step, Zero, step_between, steps }
import ../rules/restarts { Restarts }
import ../rules/window { Series }
import ./cards { AllChoices, CardId, Choices }
import ./histories { History }
import ./landmarks { Landmark }
import ./recognize { Counting, Finding, Shape }
import ./runs { Recognized, recognize_runs }
import ./server_restarts { ServerScrapes, scrapes_by_server }
import ./slips { Slip, find_slips }

// One histogram with one set of edges. `server` is its position among the servers.
pub data Source {
  key id: CardId,
  name: Text,
  server: Int,
  metric: Text?,
  origin: Origin?,
  is_unplaced: Bool,
  has_joined_rows: Bool,
  choices: Choices,
  unit: Finding<Unit>,
  shape: Finding<Shape>,
  counting: Finding<Counting>,
  series: Series,
  // There's one for each snapshot.
  landmarks: List<Landmark>,
  // These are kept by the time at which the step ends.
  slips: Map<Seconds, Slip>,
}

pub fn Source.is_scraped(self) -> Bool { @metric is not none }

pub fn Source.color(self) -> Int { color_at(@server) }

pub fn Source.guesses(self) -> Int {
  if not @series.is_included { return 0 }
  [@unit.basis, @shape.basis, @counting.basis].count(basis => basis == :guess)
}

// The servers are numbered as they first come in `all`, and each one's sources are together.
pub fn sources_of(
  all: [History],
  restarts: Map<Text, Restarts>,
  origins: Map<Text, Origin>,
  choices: AllChoices,
  edit problems: List<Problem>,
) -> List<Source> {
  var sources = List<Source>(), servers = Map<Text, Int>()
  var by_server = scrapes_by_server(all, restarts)
  for history in all {
    server = servers.get_or_insert(history.server, servers.size)
    scrapes = by_server.get_or_insert(history.server, ServerScrapes {})
    for at, run in recognize_runs(history, choices, scrapes.restarts, edit problems) {
      series = series_of(history, at, run)
      (snapshots, first) = (history.runs[at], history.runs[at][0].snapshot)
      sources.push(Source {
        id: run.card.id,
        name: run_name(history, at),
        server,
        metric: first.metric,
        origin: first.origin.map(it => origins[it]),
        is_unplaced: first.is_unplaced,
        has_joined_rows: snapshots.any(it => it.snapshot.has_joined_rows),
        choices: run.card.choices,
        unit: run.unit,
        shape: run.shape,
        counting: run.counting,
        landmarks: snapshots.map(it => Landmark { at: it.at, sum: it.snapshot.counts.sum() }),
        slips: find_slips(history, run, series.steps, scrapes),
        series,
      })
    }
  }

  sources.sort_by(source => source.server)
  sources
}

fn series_of(history: History, at: Int, run: Recognized) -> Series {
  is_included = run.card.choices.is_included
  spans = run.spans else return Series { spans: [], steps: [], is_included }
  var own = steps_of(history, at, run.samples, run.is_running())

  // A sample that was carried on has its step in the run before.
  own.remove_range(0, run.first_own)
  Series { spans, steps: own, is_included }
}

// Counting begins afresh with the first of `samples`, and wherever the histogram arrives.
fn steps_of(history: History, at: Int, samples: [Sample], are_running: Bool) -> List<Step> {
  claim result.size == samples.size
  claim every i, step in result { is_step_to(step, history, at, samples, i, are_running) }

  var all = List<Step>(), start = 0
  for end in 1..samples.size + 1 {
    // The steps before `start` are made, and there's no arrival between it and `end`.
    invariant all.size == start and start < end and (end <= samples.size or start == samples.size)
    invariant start == 0 or start == samples.size or history.arrivals.has(samples[start].at)
    invariant every i in start + 1..min(end, samples.size) {
      not history.arrivals.has(samples[i].at)
    }

    if end < samples.size and not history.arrivals.has(samples[end].at) { continue }
    zero: Zero = if history.arrivals.get(samples[start].at) is some(scraped) {
      :absent(scraped)
    } else if history.runs.get(at - 1)?.last()?.at is some(changed_after) {
      :other_edges(changed_after)
    } else {
      :unknown
    }

    all.append(steps(samples[start..end], are_running, zero))
    start = end
  }

  all
}

// What the step that ends at sample `i` of run `at` has to be.
spec fn is_step_to(
  step: Step,
  history: History,
  at: Int,
  samples: [Sample],
  i: Int,
  are_running: Bool,
) -> Bool {
  sample = samples.get(i) else return false
  if step.to != sample.at { return false }
  if history.arrivals.get(sample.at) is some(zero) {
    step.kind == :appeared and step.from == zero and step.counts == sample.counts
  } else if i > 0 and are_running {
    samples[i - 1].counts.size == sample.counts.size
      and step == step_between(samples[i - 1], sample)
  } else if i > 0 {
    step.kind == :ordinary and step.from == samples[i - 1].at and step.counts == sample.counts
  } else if history.runs.get(at - 1)?.last() is some(last) {
    step.kind == :new_edges and step.from == last.at and step.counts == sample.counts
  } else {
    step.kind == :first and step.from is none and step.counts == sample.counts
  }
}

fn run_name(history: History, at: Int) -> Text {
  match history.runs.size {
    1 => history.name
    2 => "{history.name} ({if at == 0 { "old" } else { "new" }})"
    else => "{history.name} (edges {at + 1})"
  }
}
