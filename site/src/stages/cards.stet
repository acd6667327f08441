// Each run of a history has a card on the page. This says what that card is known by, and so which
// of the engineer's choices are its own.
import json { Json }

import ../old_work { find_by_title }
import ../reading/snapshot { Unit }
import ../rules/counters { Seconds }
import ./histories { History, Timed, layout_of }
import ./recognize { Counting, Shape }

// What the engineer has said on one card, in place of what was recognized.
pub data Choices {
  unit: Unit? = none,
  shape: Shape? = none,
  counting: Counting? = none,
  is_included: Bool = true,
}

pub Choices is Json

// `owner` is a table's server or a scraped histogram's origin, and `number` counts the owner's
// earlier cards. The edges are part of it, so that a choice isn't applied to different data.
pub data CardId { is_scraped: Bool, owner: Text, number: Int, edges: Text }

pub fn CardId.without_number(self) -> CardId { CardId { ..self, number: 0 } }

// `by_title` is only filled by work that an earlier version saved, and is for old_work.stet to
// read.
pub data AllChoices { by_card: Map<CardId, Choices> = Map(), by_title: Map<Text, Choices> = Map() }

pub fn AllChoices.is_empty(self) -> Bool { @by_card.is_empty() and @by_title.is_empty() }

// They're saved as one map, in which a card's id is told from a title by its prefix.
pub AllChoices is StandIn {
  fn stand_in(self) -> Map<Text, Choices> {
    var saved = Map.of_pairs(@by_card.map((id, choices) => (id.text(), choices)))
    for title, choices in @by_title { saved[title] = choices }

    saved
  }

  fn from_stand_in(take saved: Map<Text, Choices>) -> AllChoices? {
    var all = AllChoices {}
    for key, choices in saved {
      if CardId.read(key) is some(id) {
        all.by_card[id] = choices
      } else {
        all.by_title[key] = choices
      }
    }

    all
  }
}

fn prefix(is_scraped: Bool) -> Str {
  if is_scraped { "#scrape " } else { "#table " }
}

pub fn CardId.text(self) -> Text { "{prefix(@is_scraped)}{@owner}/{@number}/{@edges}" }

fn CardId.read(text: Str) -> CardId? {
  is_scraped = text.starts_with(prefix(true))
  (rest, edges) = (try text.strip_prefix(prefix(is_scraped))).cut_last('/')
  (owner, number) = rest.cut_last('/')
  CardId { is_scraped, owner, number: try (try number).to_int(), edges: try edges }
}

pub data Card { id: CardId, choices: Choices }

// There's one for each run.
pub fn cards_of(history: History, all: AllChoices) -> List<Card> {
  numbers = count_runs(history)
  List.filled_by(history.runs.size, at => {
    ids = ids_of(history.runs[at], numbers[at])

    // A table that was set apart goes by whichever of its cards says how it counts.
    id = ids.first_where(it => all.by_card.get(it)?.counting == :per_interval)
      else ids.first_where(it => all.by_card.get(it)?.counting is not none)
      else ids[0]

    choices = all.by_card.get(id) else find_by_title(all, history, at, id) else Choices {}
    Card { id, choices }
  })
}

// Each run's number, which is how many of its owner's runs came before it.
fn count_runs(history: History) -> List<Int> {
  var counts = Map<Text?, Int>(), numbers = List<Int>()
  for run in history.runs {
    edit count = counts.get_or_insert(run[0].snapshot.origin, 0)
    numbers.push(count)
    count += 1
  }

  numbers
}

// A table may be about to be set apart from `joined`, its one history with some scrapes, which
// would renumber its runs. So each of `rows` keeps the number that it has there, and every choice
// stays with its own rows.
pub fn keep_numbers(edit all: List<Timed>, rows: [Int], joined: History) {
  var numbers = Map<Seconds, Int>(), cards = 0
  for at, number in count_runs(joined) {
    if joined.runs[at][0].snapshot.is_scraped() { continue }
    for row in joined.runs[at] { numbers[row.at] = number }
    cards += 1
  }

  // Only the first snapshot with each time is on a card. Any other row has a number to itself.
  for i, at in rows {
    all[at].kept_number = numbers.swap_remove(all[at].at) else (cards + i)
  }
}

// A run goes by the numbers that its rows kept, if there are any, and otherwise by its own.
fn ids_of(run: [Timed], own_number: Int) -> List<CardId> {
  var numbers = Set.of(run.filter_map(it => it.kept_number)).keys().sorted()
  if numbers.is_empty() { numbers.push(own_number) }

  first = run[0].snapshot
  owner = first.origin else first.histogram
  edges = layout_of(run).edges.map(edge => "{edge}").join(" ")
  numbers.map(number => CardId { is_scraped: first.is_scraped(), owner, number, edges })
}
