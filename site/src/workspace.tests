// Two tabs are changed, reloaded and replaced in any order.
import test_tabs { open_tab, wait }

import ./tests/helpers/page_helpers { paste_over }

with test_tabs

type Act = paste | clear_and_undo | reload | close_and_open

// Drawing longer runs of acts would take minutes in a browser, so it tries every pair.
test "each tab keeps its own work, and a new one has the latest" {
  set_time_limit(120s)
  first = open_tab("/")
  paste_over(first, "# At first")
  wait(1s)
  var tabs = [first, open_tab("/")], texts: List<Text> = ["# At first", "# At first"]
  var latest = "# At first"
  moves = [(0, Act.all[each(0..4)]), (each(0, 1), Act.all[each(0..4)]), (0, Act.reload)]
  for number, (at, act) in moves {
    // There's only time to save on the way from one tab to the other.
    if moves.get(number - 1) is some(last) and last.0 != at { wait(1s) }
    match act {
      :paste => {
        (texts[at], latest) = ("# Paste {number}", "# Paste {number}")
        paste_over(tabs[at], latest)
      }
      :clear_and_undo => {
        tabs[at].click("Clear")
        wait(1s)
        tabs[at].click("Undo")
        latest = copy texts[at]
      }
      :reload => tabs[at].reload()
      :close_and_open => {
        tabs[at].close()
        (tabs[at], texts[at]) = (open_tab("/"), latest)
      }
    }

    expect tabs[at].value("Snapshots") == texts[at]
  }
}
