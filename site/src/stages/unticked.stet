// The promise that the page makes about the names that aren't ticked.
import ../reading/snapshot { Paste, Snapshot }
import ../rules/selection { Selection, Ticks, select }
import ./cards { AllChoices }
import ./histories { is_unticked, unticked_counts_are_set_apart }
import ./intake { take_in }

// Whatever the unticked histograms counted, in whatever buckets, the answer is made from the same
// sources. Every range, verdict and merged count, and the window's stops, come from those.
pub proof fn unticked_counts_change_no_answer(
  a: Paste,
  b: Paste,
  choices: AllChoices,
  ticks: Ticks,
) {
  require identical(b, Paste { ..a, snapshots: b.snapshots, problems: b.problems })

  spec selection = select(a.metrics, a.may_mix_names, ticks)

  require a.snapshots.size == b.snapshots.size and every i, snapshot in a.snapshots {
    is_same_unless_unticked(snapshot, b.snapshots[i], selection)
  }

  claim if take_in(a, choices, ticks) returns one and take_in(b, choices, ticks) returns other {
    identical(one.sources, other.sources) and identical(one.selection, other.selection)
  }

  unticked_counts_are_set_apart(a.snapshots, b.snapshots, selection)
}

// An unticked snapshot has to keep just its server, its name and its time.
pub spec fn is_same_unless_unticked(a: Snapshot, b: Snapshot, selection: Selection) -> Bool {
  identical(a, b)
    or (is_unticked(a, selection)
      and b.metric == a.metric
      and b.server == a.server
      and b.stamp == a.stamp)
}
