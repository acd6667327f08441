// What the engineer has pasted and chosen, and all that follows from it.
import ./examples { Example }
import ./reading/paste { read_paste }
import ./rules/bounds { Share, Target, percentile }
import ./rules/bucket { total }
import ./rules/doubt
import ./rules/merge { combine }
import ./stages/common_edges { GridKind, grid_for }
import ./stages/sources { Choices, take_in }
import ./stages/stops { Stretch, usual_stretch }

pub var text: Text = Example.upgrade.text

// These are kept by the source's id.
pub var choices = Map<Text, Choices>()
var chosen_stretch: Stretch? = none
pub var grid_kind = GridKind.round
pub var own_edges = "300ms 1s 3s"

// The percentile that the headline is about.
pub var share: Share = 99_000
pub var targets = Example.upgrade.targets()

pub live paste = read_paste(@text)
pub live intake = take_in(@paste, @choices)
pub live series = @intake.sources.map(source => source.series)
live usual = usual_stretch(@intake.sources)

// A chosen window only lasts while the snapshots have the times that it was chosen among.
pub live stretch = if @chosen_stretch is some(chosen) and chosen.times == @usual.times {
  chosen
} else {
  @usual
}

pub live combined =
  combine(@series, @stretch.window(), buckets => grid_for(buckets, @grid_kind, @own_edges))

pub live buckets = @combined.original
pub live accepted = total(@buckets)
pub live range = percentile(@buckets, @share)
pub live culprits = if @range is some(span) { doubt.culprits(@buckets, span) } else { [] }

pub fn set_text(pasted: Str) { @text = pasted }

pub fn choose(source_id: Str, chosen: Choices) { @choices[source_id] = chosen }

pub fn choose_window(first: Size, last: Size) {
  @chosen_stretch = Stretch { times: @usual.times, first, last }
}

pub fn choose_grid(kind: GridKind) { @grid_kind = kind }

pub fn set_own_edges(typed: Str) { @own_edges = typed }

pub fn ask_about(chosen: Share) { @share = chosen }

pub fn add_target(target: Target) { @targets.push(target) }

pub fn move_target(at: Int, target: Target) {
  if edit @targets.get(at) is some(moved) { moved = target }
}

pub fn remove_target(at: Int) { _ = @targets.remove(at) }
