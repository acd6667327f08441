// Keeps each choice with its own histogram when an edit renumbers the unnamed tables, or a server's
// cards.
import ./old_work { without_titles }
import ./reading/unnamed { Edit, Unnamed, is_gone }
import ./stages/cards { AllChoices, CardId, Choices }
import ./stages/grouping { Picked }
import ./stages/landmarks { LandmarkKey }
import ./stages/sources { Source }
import ./work { Work }

// A paste and what it gave, before or after an edit.
pub data Version { text: Str, unnamed: [Unnamed], sources: [Source] }

// `work` already has the new text.
pub fn follow_edit(take work: Work, before: Version, after: Version) -> Work {
  has_picks = work.grouping == :server and (work.baseline is not none or work.shown is not none)
  if before.text == after.text or (work.choices.is_empty() and not has_picks) { return work }

  change = Edit(before.text, before.unnamed, after.text, after.unnamed)
  choices =
    follow_cards(without_titles(work.choices, before.sources), before.sources, after.sources)
  work.choices = AllChoices { by_card: follow_tables(choices, change) }
  if has_picks {
    work.baseline = follow_pick(work.baseline, change)
    work.shown = follow_pick(work.shown, change)
  }

  work
}

fn follow_tables(choices: Map<CardId, Choices>, change: Edit) -> Map<CardId, Choices> {
  Map.of_pairs(choices.filter_map((id, chosen) => {
    owner: Text = if id.is_scraped { id.owner } else { try change.follow(id.owner) }
    (CardId { ..id, owner }, chosen)
  }))
}

fn follow_pick(picked: Picked?, change: Edit) -> Picked? {
  was = try picked
  id = try change.follow(was.id)
  if id == was.id { return was }
  Picked { id, name: if is_gone(id) { "{was.name} (gone)" } else { id } }
}

// A card whose number has changed is known by a snapshot that it had before.
fn follow_cards(
  choices: Map<CardId, Choices>,
  before: [Source],
  after: [Source],
) -> Map<CardId, Choices> {
  // Among cards that differ only in their numbers, the number of the one that had each snapshot.
  var numbers = Map.of(choices.keys(), id => (id.without_number(), Map<LandmarkKey, Int?>()))
  for card in before {
    if edit numbers.get(card.id.without_number()) is some(own) {
      for landmark in card.landmarks {
        // A snapshot that two cards had shows nothing.
        edit number = own.get_or_insert(landmark.key(), card.id.number)
        if number != card.id.number { number = none }
      }
    }
  }

  var moves = List<(CardId, CardId)>()
  for card in after {
    own = numbers.get(card.id.without_number()) else continue
    earlier = card.landmarks.filter_map(it => try own.get(it.key()))
    if earlier.first() is some(number) { moves.push((CardId { ..card.id, number }, card.id)) }
  }

  var followed = copy choices
  for (from, to) in moves {
    followed.swap_remove(from)
    followed.swap_remove(to)
  }

  for (from, to) in moves {
    if choices.get(from) is some(chosen) { followed[to] = chosen }
  }

  followed
}
