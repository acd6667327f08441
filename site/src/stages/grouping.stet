// Sorts the sources into groups. It comes after their steps are made, so it can't change those.
import json { Json }

import ../colors { color_at }
import ../rules/bucket { Bucket, Span }
import ../rules/by_group
import ../wording { exact_time }
import ./intake { Intake }
import ./sources { Source }

pub type Grouping = nothing | server | edges | label(Text)

pub Grouping is Json

pub fn Grouping.text(self) -> Text {
  match self {
    :nothing => "Nothing"
    :server => "Server"
    :edges => "Edges"
    :label(name) => name
  }
}

// The labels that the sources can be grouped by, and the chosen one even if it's gone.
pub fn labels_offered(sources: [Source], chosen: Grouping) -> List<Text> {
  var names = Set<Text>()
  if chosen is :label(name) { names.add(name) }
  for source in sources {
    origin = source.origin else continue
    for label in origin.labels { names.add(label.name) }
  }

  names.keys().sorted()
}

// A group's name may depend on the rest of the paste. Its id only does if it's an unnamed table's,
// which edits.stet then follows. `members` has the positions of its sources.
pub data Group { key id: Text, name: Text, color: Int, members: List<Int> = [] }

// A group that the engineer chose. It keeps its name, for when the paste no longer has it.
pub data Picked { id: Text, name: Text }

pub Picked is Json

pub fn Group.picked(self) -> Picked { Picked { id: @id, name: @name } }

// `of_source` has the position in `all` of each source's group. Grouped by nothing, each source
// stands alone. `baseline` and `shown` are the positions of any that were picked.
pub data Groups {
  by: Grouping,
  all: List<Group>,
  of_source: List<Int>,
  baseline: Int?,
  shown: Int?,
}

pub fn Groups.new(
  intake: Intake,
  grouping: Grouping,
  baseline: Picked? = none,
  shown: Picked? = none,
) -> Groups {
  var found = Map<Text, Group>(), of_source = List<Int>()
  for own in intake.sources.chunks_by(source => source.server) {
    server = (server_id(own, intake.servers), Text(intake.servers[own[0].server]))
    for source in own {
      (id, name) = match grouping {
        :nothing => (source.id.text(), source.name)
        :server => server
        :edges => (edges_text(source.series.spans), short_edges_text(source.series.spans))
        :label(label) => by_label(source, label)
      }

      color = if grouping is :nothing | :server { source.color() } else { color_at(found.size) }
      at = found.position_or_insert(id, Group { id, name, color })
      found.value_at(at).members.push(of_source.size)
      of_source.push(at)
    }
  }

  var all = found.values()
  if grouping == :edges { spell_out_repeats(edit all) }
  baseline_at = find_or_add(edit all, baseline)
  shown_at = find_or_add(edit all, shown)
  Groups { by: grouping, all, of_source, baseline: baseline_at, shown: shown_at }
}

fn find_or_add(edit all: List<Group>, picked: Picked?) -> Int? {
  wanted = try picked
  if all.find_where(it => it.id == wanted.id) is some(at) { return at }
  all.push(Group { id: wanted.id, name: wanted.name, color: color_at(all.size) })
  all.size - 1
}

pub fn Groups.is_grouped(self) -> Bool { @by != :nothing }

pub fn Groups.shown_group(self) -> read Group? { @all.get(try @shown) }

// The positions of the sources that the answer is for: switched on, and in any group shown alone.
pub fn Groups.answering(self, sources: [Source]) -> List<Int> {
  List
    .filled_by(sources.size, at => at)
    .filter(at => sources[at].series.is_included and (@shown is none or @shown == @of_source[at]))
}

// The buckets that doubt is blamed on. Each one's `series` is the position of its group.
pub fn Groups.add_up(self, buckets: [Bucket]) -> List<Bucket> {
  if @is_grouped() { by_group.add_up(buckets, @of_source) } else { buckets.list() }
}

pub fn Group.guesses(self, sources: [Source]) -> Int { @members.sum(at => sources[at].guesses()) }

// A scraped server's title can change when others are pasted in, so it goes by what names it.
fn server_id(own: [Source], titles: [Text]) -> Text {
  origin = own.first_where(it => it.origin is not none)?.origin else return titles[own[0].server]
  server = origin.server()
  (server.place + server.labels.map(it => "\n{it.name}={it.value}")).join("\n")
}

// No label has an empty value, so that's the id of the group that lacks it.
fn by_label(source: Source, label: Str) -> (Text, Text) {
  lacking = "no {label}"
  value = source.origin?.labels.first_where(it => it.name == label)?.value else return ("", lacking)
  (value, if value == lacking { "{label}=\"{value}\"" } else { value })
}

// It has every digit of every edge, so it tells any two sets apart.
fn edges_text(spans: [Span]) -> Text {
  edges = spans.filter(it => not it.is_open_ended()).map(it => exact_time(it.high))
  if edges.is_empty() { "no edges" } else { edges.join(", ") }
}

const most_edges_named = 4

fn short_edges_text(spans: [Span]) -> Text {
  edges = spans.size - 1
  if edges <= most_edges_named { return edges_text(spans) }
  "{exact_time(spans[0].high)} to {exact_time(spans[edges].low)} ({edges} edges)"
}

fn spell_out_repeats(edit by_edges: List<Group>) {
  var uses = Map<Text, Int>()
  for group in by_edges { uses.increment(group.name) }
  for edit group in by_edges {
    if uses[group.name] > 1 { group.name = copy group.id }
  }
}
