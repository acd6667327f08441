// Keeps each choice with its own histogram when an edit renumbers the unnamed tables, or a server's
// cards.
import ./reading/snapshot { Unnamed }
import ./reading/unnamed { Edit, is_gone }
import ./stages/cards { CardId, Choices }
import ./stages/grouping { Picked }
import ./stages/landmarks { LandmarkKey }
import ./stages/sources { Source }
import ./work { Work }

// A paste and what it gave, before or after an edit.
pub data Version { text: Str, unnamed: [Unnamed], sources: [Source] }

// `work` already has the new text.
pub fn follow_edit(take work: Work, before: Version, after: Version) -> Work {
  has_picks = work.grouping == :server and (work.baseline is not none or work.shown is not none)
  if before.text == after.text or (work.choices.is_empty() and not has_picks) { return work }

  change = Edit(before.text, before.unnamed, after.text, after.unnamed)
  choices = follow_cards(with_ids(work.choices, before.sources), before.sources, after.sources)
  work.choices = follow_tables(choices, change)
  if has_picks {
    work.baseline = follow_pick(work.baseline, change)
    work.shown = follow_pick(work.shown, change)
  }

  work
}

// An earlier version saved choices under titles, which can pass to other histograms.
fn with_ids(saved: Map<Text, Choices>, sources: [Source]) -> Map<Text, Choices> {
  var choices = saved.filter((key, _) => CardId.read(key) is not none)
  for source in sources {
    if source.choices != Choices {} { choices[source.id] = source.choices }
  }

  choices
}

fn follow_tables(choices: Map<Text, Choices>, change: Edit) -> Map<Text, Choices> {
  Map.of_pairs(choices.filter_map((key, chosen) => {
    var id = try CardId.read(key)
    if not id.is_scraped { id.owner = try change.follow(id.owner) }
    (id.text(), chosen)
  }))
}

fn follow_pick(picked: Picked?, change: Edit) -> Picked? {
  was = try picked
  id = try change.follow(was.id)
  if id == was.id { return was }
  Picked { id, name: if is_gone(id) { "{was.name} (gone)" } else { id } }
}

// A card whose number has changed is known by a snapshot that it had before.
fn follow_cards(
  choices: Map<Text, Choices>,
  before: [Source],
  after: [Source],
) -> Map<Text, Choices> {
  kinds = Set.of(choices.keys().filter_map(key => kind_of(key)))
  var owners = Map<(Text, LandmarkKey), Text?>()
  for card in before {
    kind = kind_of(card.id) else continue
    if not kinds.has(kind) { continue }
    for landmark in card.landmarks {
      // A snapshot that two cards had shows nothing.
      edit owner = owners.get_or_insert((kind, landmark.key()), card.id)
      if owner != card.id { owner = none }
    }
  }

  var moves = List<(Text, Text)>()
  for card in after {
    kind = kind_of(card.id) else continue
    if not kinds.has(kind) { continue }
    earlier = card.landmarks.filter_map(it => try owners.get((kind, it.key())))
    if earlier.first() is some(was) { moves.push((was, card.id)) }
  }

  var followed = copy choices
  for (from, to) in moves {
    followed.swap_remove(from)
    followed.swap_remove(to)
  }

  for (from, to) in moves {
    if choices.get(from) is some(chosen) { followed[to] = chosen }
  }

  followed
}

// A card's id without its number.
fn kind_of(id: Str) -> Text? { CardId { ..try CardId.read(id), number: 0 }.text() }
