// The page's state, and each stage's output as it follows from that.
import storage

import ./breakdown { Breakdown }
import ./edits { Version, follow_edit }
import ./old_work { brought_up_to_date, has_old_window }
import ./reading/paste { read_paste }
import ./rules/bounds { Share, Target, percentile }
import ./rules/bucket { total }
import ./rules/by_group { alone }
import ./rules/doubt
import ./rules/merge { Combined, combine }
import ./rules/window { Series, pool }
import ./stages/cards { CardId, Choices }
import ./stages/common_edges { GridKind, grid_for }
import ./stages/ends { PasteTimes }
import ./stages/grouping { Grouping, Groups }
import ./stages/intake { take_in }
import ./work { Work }

// Each tab has its own work, and a new one starts from whichever was changed last.
live shared = storage.slot("work", Work.example(:upgrade))
live own = storage.slot("tab-work", Work {}, area: :session)

pub var current = brought_up_to_date(@own.found else @shared.value)

// This counts the times that all the work was replaced, so that fields know to start over.
pub var edition = 0

task save_soon {
  restart on @current

  // Opening work isn't a change to it, so it doesn't become what new tabs start from.
  if @own.found is none or has_old_window(@own.value) { @own.set(@current) }
  await sleep(300ms)
  save()
}

task save_on_leaving {
  loop {
    await Window.wait_for(["pagehide", "visibilitychange"])
    save()
  }
}

fn save() {
  if @current == @own.value { return }
  @own.set(@current)
  @shared.set(@current)
}

// Each part has a name of its own, so that a change to one doesn't rerun the stages before it.
pub live text = @current.text
live choices = @current.choices
pub live grid_kind = @current.grid_kind
pub live own_edges = @current.own_edges
pub live share = @current.share
pub live targets = @current.targets
pub live grouping = @current.grouping
live baseline = @current.baseline
live shown = @current.shown
live ticks = @current.ticks
live ends = @current.ends

live paste = read_paste(@text)
pub live intake = take_in(@paste, @choices, @ticks)
pub live series = @intake.series()
live times = PasteTimes(@intake.sources)
pub live stretch = @ends.stretch_in(@times)
pub live groups = Groups(@intake, @grouping, baseline: @baseline, shown: @shown)
pub live answering = @groups.answering(@intake.sources)

// This and what follows from it are for the group that's shown alone, if one is.
pub live combined = if @groups.shown is some(group) {
  combine_as_chosen(alone(@series, @groups.of_source, group))
} else {
  combine_as_chosen(@series)
}

fn combine_as_chosen(all: [Series]) -> Combined {
  combine(all, @stretch.window(), buckets => grid_for(buckets, @grid_kind, @own_edges))
}

pub live buckets = @combined.original
pub live accepted = total(@buckets)
pub live range = percentile(@buckets, @share)
pub live added_up = @groups.add_up(@buckets)
pub live culprits = if @range is some(span) { doubt.culprits(@added_up, span) } else { [] }
pub live has_guesses = @answering.any(at => @intake.sources[at].guesses() > 0)

// The breakdown has every group, whichever is shown.
live all_buckets = pool(@series, @stretch.window())
pub live in_other_groups = if @shown is none { 0 } else { total(@all_buckets) - @accepted }
pub live has_breakdown = @groups.is_grouped() and not @series.is_empty()
pub live breakdown = Breakdown(@groups, @intake.sources, @all_buckets, @share)

pub fn replace_all(take next: Work) {
  @current = next
  @edition += 1
}

pub fn set_text(pasted: Str) {
  @current.ticks = @intake.selection.noted_in(@ticks)
  before = Version { text: @text, unnamed: @paste.unnamed, sources: @intake.sources }
  @current.text = pasted
  after = Version { text: @text, unnamed: @paste.unnamed, sources: @intake.sources }
  @current = follow_edit(@current, before, after)
}

pub fn tick(name: Str, is_ticked: Bool) {
  @current.ticks = @intake.selection.with_tick(@ticks, name, is_ticked)
}

pub fn choose(id: CardId, chosen: Choices) { @current.choices.by_card[id] = chosen }

pub fn choose_window(first: Size, last: Size) {
  @current.ends = @ends.moved_to(@times, first, last)
}

pub fn choose_grid(kind: GridKind) { @current.grid_kind = kind }

pub fn set_own_edges(typed: Str) { @current.own_edges = typed }

pub fn group_by(chosen: Grouping) { @current = @current.grouped_by(chosen) }

pub fn pick_baseline(group: Int) { @current.baseline = @groups.all[group].picked() }

pub fn show_alone(group: Int) { @current.shown = @groups.all[group].picked() }

pub fn show_all() { @current.shown = none }

pub fn ask_about(chosen: Share) { @current.share = chosen }

pub fn add_target(target: Target) { @current.targets.push(target) }

pub fn move_target(at: Int, target: Target) {
  if edit @current.targets.get(at) is some(moved) { moved = target }
}

pub fn remove_target(at: Int) { _ = @current.targets.remove(at) }
