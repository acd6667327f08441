// All that the engineer has pasted and chosen. It's one value, so that it can be saved or put back.
import json { Json }

import ./examples { Example }
import ./reading/paste { read_paste }
import ./rules/bounds { Share, Target }
import ./rules/selection { Ticks }
import ./stages/cards { AllChoices }
import ./stages/common_edges { GridKind }
import ./stages/ends { Ends }
import ./stages/grouping { Grouping, Picked }
import ./stages/intake { Intake, take_in }
import ./stages/stops { Stretch }

pub data Work {
  text: Text = "",
  choices: AllChoices = AllChoices {},
  ticks: Ticks = Map(),
  ends: Ends = Ends {},
  // Only an earlier version saved this, and it's for old_work.stet to read.
  stretch: Stretch? = none,
  grid_kind: GridKind = :round,
  own_edges: Text = "300ms 1s 3s",
  // The percentile that the headline is about.
  share: Share = 99_000,
  targets: List<Target> = [],
  grouping: Grouping = :nothing,
  baseline: Picked? = none,
  // The group that's shown alone.
  shown: Picked? = none,
}

pub Work is Json

pub fn Work.example(example: Example) -> Work {
  Work { text: example.text, targets: example.targets(), grouping: example.grouping() }
}

// Other snapshots, to be asked the same questions.
pub fn Work.with_text(self, text: Str) -> Work {
  Work { ..self, text, choices: AllChoices {}, ticks: Map(), ends: Ends {} }.grouped_by(:nothing)
}

// What was picked among the old groups means nothing among the new.
pub fn Work.grouped_by(take self, grouping: Grouping) -> Work {
  Work { ..self, grouping, baseline: none, shown: none }
}

pub fn Work.intake(self) -> Intake { take_in(read_paste(@text), @choices, @ticks) }

pub fn Work.is_worth_keeping(self) -> Bool {
  not Example.all.any(example => self == Work.example(example))
}
