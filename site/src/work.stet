// All that the engineer has pasted and chosen. It's one value, so that it can be saved or put back.
import json { Json }

import ./examples { Example }
import ./rules/bounds { Share, Target }
import ./rules/selection { Ticks }
import ./stages/common_edges { GridKind }
import ./stages/sources { Choices }
import ./stages/stops { Stretch }

pub data Work {
  text: Text = "",
  // These are kept by the source's id.
  choices: Map<Text, Choices> = Map(),
  ticks: Ticks = Map(),
  stretch: Stretch? = none,
  grid_kind: GridKind = :round,
  own_edges: Text = "300ms 1s 3s",
  // The percentile that the headline is about.
  share: Share = 99_000,
  targets: List<Target> = [],
}

pub Work is Json

pub fn Work.example(example: Example) -> Work {
  Work { text: example.text, targets: example.targets() }
}

// Other snapshots, to be asked the same questions.
pub fn Work.with_text(self, text: Str) -> Work {
  Work { ..self, text, choices: Map(), ticks: Map(), stretch: none }
}

// A chosen window only lasts while the snapshots have the times that it was chosen among.
pub fn Work.stretch_in(self, usual: Stretch) -> Stretch {
  if @stretch is some(chosen) and chosen.times == usual.times { chosen } else { usual }
}

pub fn Work.choose_window(edit self, usual: Stretch, first: Size, last: Size) {
  @stretch = Stretch { times: usual.times, first, last }
}

pub fn Work.is_worth_keeping(self) -> Bool {
  not Example.all.any(example => self == Work.example(example))
}
