// What the answer takes on trust. The page and the copied report both show these beside it.
import ./rules/window { TimeWindow, tally }
import ./stages/sources { Intake }
import ./wording { uploads }

// `stage` is the id of the stage that has the details.
pub table Concern | stage: Str  | link: Str {
  unread          | "paste"     | "See why"
  guessed         | "recognize" | "Check"
  odd_restart     | "restarts"  | "See which"
  cut_steps       | "window"    | "See the window"
}

pub data Caveat { key concern: Concern, text: Text }

pub fn caveats(intake: Intake, window: TimeWindow) -> List<Caveat> {
  Concern.all.filter_map(concern => Caveat { concern, text: try describe(concern, intake, window) })
}

fn describe(concern: Concern, intake: Intake, window: TimeWindow) -> Text? {
  included = intake.sources.filter(source => source.series.is_included)
  match concern {
    :unread => {
      count = try any_of(intake.problems.size)
      "Left out {count.with_noun("part")} of the paste."
    }
    :guessed => {
      count = try any_of(intake.guesses())
      "This rests on {count.with_noun("guess", "guesses")} about what the counts mean."
    }
    :odd_restart => {
      count = try any_of(included.sum(source => source.odd_restarts.size))
      "{count.with_noun("restart")} might be a slip in the counts."
    }
    :cut_steps => {
      count = try any_of(tally(included.map(source => source.series), window, :cut_by_window))
      "Left out {uploads(count)} that may have been in the window or outside it."
    }
  }
}

fn any_of(count: Int) -> Int? {
  if count == 0 { none } else { count }
}
