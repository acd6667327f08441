// Two tabs are changed, reloaded and replaced in any order, with or without time to save.
import test_tabs { open_tab, wait }

import ./page_helpers { paste_over }

with test_tabs

type Act = paste | clear_and_undo | reload | close_and_open
data Move { is_second_tab: Bool, act: Act, is_hurried: Bool }
type Moves = List<Move> where it.size <= 6

test "each tab keeps its own work, and a new one has the latest" (moves: Moves) {
  set_time_limit(120s)
  first = open_tab("/")
  paste_over(first, "# At first")
  wait(1s)
  var tabs = [first, open_tab("/")], texts: List<Text> = ["# At first", "# At first"]
  var latest = "# At first"
  for number, move in moves {
    at = if move.is_second_tab { 1 } else { 0 }

    // Nobody gets from one tab to the other in an instant.
    if not move.is_hurried or moves.get(number - 1)?.is_second_tab != move.is_second_tab {
      wait(1s)
    }

    match move.act {
      :paste => {
        (texts[at], latest) = ("# Paste {number}", "# Paste {number}")
        paste_over(tabs[at], latest)
      }
      :clear_and_undo => {
        tabs[at].click("Clear")
        wait(1s)
        tabs[at].click("Undo")
        latest = copy texts[at]
      }
      :reload => tabs[at].reload()
      :close_and_open => {
        tabs[at].close()
        (tabs[at], texts[at]) = (open_tab("/"), latest)
      }
    }

    expect tabs[at].value("Snapshots") == texts[at]
  }
}
