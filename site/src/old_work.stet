// Opens work that an earlier version saved. That can differ from today's in two ways.
import ./stages/cards { AllChoices, CardId, Choices }
import ./stages/ends { Ends, PasteTimes }
import ./stages/histories { History }
import ./stages/sources { Source }
import ./work { Work }

// The window was saved as positions among the snapshots' times, and not as its moved ends.
pub fn has_old_window(work: Work) -> Bool { work.stretch is not none }

// That window opens as it was last shown. It only held while the snapshots had the times that it
// was chosen among.
pub fn brought_up_to_date(take work: Work) -> Work {
  chosen = work.stretch.take() else return work
  times = PasteTimes(work.intake().sources)
  if chosen.times == times.usual.times {
    work.ends = Ends {}.moved_to(times, chosen.first, chosen.last)
  }

  work
}

// Choices were saved under the histogram's title and the run's position, and not under the card's
// id. They can't be moved as the work opens, since a name has no cards until it's ticked.
pub fn find_by_title(all: AllChoices, history: History, at: Int, id: CardId) -> Choices? {
  if all.by_title.is_empty() { return none }
  all.by_title.get("{history.name}/{at}/{id.edges}")
}

// An edit can pass a title to another histogram. So before the first one, each card takes those
// choices as its own, and any that no card has are dropped.
pub fn without_titles(all: AllChoices, sources: [Source]) -> Map<CardId, Choices> {
  var by_card = copy all.by_card
  for source in sources {
    if source.choices != Choices {} { by_card[source.id] = source.choices }
  }

  by_card
}
