// Takes a paste through the stages, as far as the requests in each step of each histogram's
// history.
import ../reading/snapshot { Paste, Problem }
import ../rules/counters { Step, steps }
import ../rules/selection { Selection, Ticks, select }
import ../rules/window { Series }
import ./cards { AllChoices }
import ./histories { History, histories, place }
import ./intervals { set_intervals_apart }
import ./runs { separate_samples }
import ./server_restarts { mark_restarts, restarts_by_server }
import ./sources { Source, sources_of }

// Each server's sources are next to each other. A histogram whose name isn't ticked gives no
// source, so that nothing but the ledger can see it.
pub data Intake {
  servers: List<Text> = [],
  sources: List<Source> = [],
  problems: List<Problem> = [],
  selection: Selection = Selection {},
  unticked: List<Step> = [],
}

// All that the answer is made from.
pub fn Intake.series(self) -> List<Series> {
  if @selection.is_waiting() { [] } else { @sources.map(source => source.series) }
}

pub fn Intake.guesses(self) -> Int { @sources.sum(source => source.guesses()) }

// The sources are made before any unticked snapshot is looked at, so those can't change them.
pub fn take_in(paste: Paste, choices: AllChoices, ticks: Ticks) -> Intake {
  selection = select(paste.metrics, paste.may_mix_names, ticks)
  var placed = place(paste.snapshots, selection), found = List<Problem>()
  set_intervals_apart(edit placed.counted, paste.table_lines, choices)
  var counted = histories(placed.counted, take placed.schedules, copy paste.gaps, edit found)
  restarts = restarts_by_server(counted)
  mark_restarts(edit counted, restarts)
  sources = sources_of(counted, restarts, paste.origins, choices, edit found)

  var others = histories(placed.unticked, Map(), Map(), edit found)
  mark_restarts(edit others, restarts)
  unticked = unticked_steps(others, edit found)

  servers = Set.of(counted.map(it => Text(it.server)) + others.map(it => Text(it.server))).keys()
  var problems = paste.problems + found
  problems.sort_by(problem => problem.line)
  Intake { servers, sources, problems, selection, unticked }
}

// They're all scraped, so there's nothing to recognize.
fn unticked_steps(all: [History], edit problems: List<Problem>) -> List<Step> {
  var found = List<Step>()
  for history in all {
    for run in history.runs {
      found.append(steps(separate_samples(run, :cumulative, edit problems), true, :unknown))
    }
  }

  found
}
