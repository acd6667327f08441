// Made-up pastes that show what the page can do.
import ./rules/bounds { Target }
import ./stages/grouping { Grouping }

const upgrade_text: Str = embed "examples/upgrade.txt"
const scrapes_text: Str = embed "examples/scrapes.txt"
const canary_text: Str = embed "examples/canary.txt"
const low_edges_text: Str = embed "examples/low_edges.txt"
const by_hand_text: Str = embed "examples/by_hand.txt"

pub table Example | title: Str                         | text: Str {
  upgrade         | "Four servers, mid-upgrade"        | upgrade_text
  scrapes         | "Prometheus scrapes"               | scrapes_text
  canary          | "A slow canary"                    | canary_text
  low_edges       | "Missing units, and edges too low" | low_edges_text
  by_hand         | "Small enough to check by hand"    | by_hand_text
}

pub fn Example.targets(self) -> List<Target> {
  match self {
    :upgrade => [target(90_000, 2000), target(99_000, 3000), target(99_900, 4000)]
    :scrapes => [target(95_000, 1000), target(99_000, 3200)]
    :canary => [target(80_000, 2000), target(99_000, 3000)]
    :low_edges => [target(90_000, 2000), target(99_000, 10_000)]
    :by_hand => [target(80_000, 500), target(90_000, 500), target(90_000, 100)]
  }
}

pub fn Example.grouping(self) -> Grouping {
  if self == :canary { :label("version") } else { :nothing }
}

fn target(share: Int, milliseconds: Int) -> Target {
  Target { share, limit: milliseconds * 1_000_000 }
}
